import test_tabs { css }
import server/scenarios
import ./account { joined }
import ./main { play }
import ./town { Town }

with scenarios

test "an applicant's board has only their own proposals" with test_tabs {
  play(() => {
    Town { pat, ann, .. } = Town()
    expect pat.open_tab("/").texts(css(".row-link")) == ["Mill Yard"]
    expect ann.open_tab("/").texts(css(".row-link")) == ["Mill Yard"]
    expect joined("bo").open_tab("/").count(css(".row-link")) == 0
  })
}

test "anyone who has joined can read the points schedule" with test_tabs {
  play(() => {
    tab = joined("bo").open_tab("/")
    tab.click("Schedule")
    expect tab.texts(css(".stats dd")) == ["40 points", "55 points", "70 points"]
    expect tab.texts(css(".steps dt"))[..4] == ["20", "14", "8", "0"]
    expect tab.texts(css(".steps dd"))[0] == "25% of homes are affordable"
  })
}
