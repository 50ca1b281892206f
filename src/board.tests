import test_tabs { css }
import server/scenarios
import ./account { joined }
import ./main { play }
import ./town { Town }

with scenarios

test "an applicant's board has only their own proposals" with test_tabs {
  play(() => {
    Town { pat, ann, .. } = Town()
    expect pat.open_tab("/").texts(css(".row-link")) == ["Mill Yard"]
    expect ann.open_tab("/").texts(css(".row-link")) == ["Mill Yard"]
    expect joined("bo").open_tab("/").count(css(".row-link")) == 0
  })
}
