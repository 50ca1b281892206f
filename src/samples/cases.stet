// Six invented proposals, which between them are at every stage.
import time { Date }
import ../proposal { Details }
import ../state { Sample }
import ./story { Cast, Story }

pub fn all(today: Date) -> List<Sample> {
  // The planning board meets on Wednesdays.
  hearing = shifted(today.monday(), 9)
  [
    tannery_yard(hearing),
    orchard_commons(hearing),
    corn_exchange(hearing),
    ferry_landing(hearing),
    signal_house(hearing),
    quarry_terraces(hearing),
  ].map(story => story.sample())
}

fn shifted(day: Date, days: Int) -> Date { day.plus_days(days) else panic("the clock is far out") }

const sheets = """
  G-002 Zoning and unit schedule Rev A
  C-101 Grading and drainage Rev P1
  C-201 Streets and sidewalks Rev P1
  L-101 Open space plan Rev A
  L-201 Planting plan Rev A
  A-100 Basement plan Rev A
  A-101 Ground floor plan Rev A
  A-102 Typical floor plan Rev A
  A-105 Roof plan Rev A
  A-201 Street elevations Rev A
  M-001 Energy model Rev 01
  """

// It had enough points, until the courtyard was redrawn.
fn tannery_yard(next_hearing: Date) -> Story {
  details = Details {
    name: "Tannery Yard",
    address: "18 Millrace Street",
    summary: "112 homes and a row of shops around the old tannery's courtyard.",
    applicant_id: Cast.millrace.id(),
    floor_area: 118_000,
    bonus: :medium,
    hearing: next_hearing,
  }

  var story = Story(shifted(next_hearing, -24), details, sheets)
  story.score(:affordable_homes, 14, ["G-002", "A-102"], "18 of 112, spread over every floor.")
  story.score(:family_homes, 4, ["G-002"], "21 of 112.")
  story.score(:open_space, 10, ["L-101"], "The courtyard is 22% of the site, and has no gates.")
  story.score(:tree_cover, 6, ["L-101", "L-201"], "Fourteen lindens, and the existing oak.")
  story.score(:walking, 6, ["C-201"], "The path joins Millrace Street to the towpath.")
  story.score(:stormwater, 5, ["C-101"], "By a rain garden in the courtyard.")
  story.score(:frontage, 7, ["A-101", "A-201"], "Six shopfronts and two lobbies.")
  story.score(:heritage, 7, ["A-201"], "The drying loft of 1884 is kept whole.")
  story.resubmit("L-101 Open space plan Rev B\nC-101 Grading and drainage Rev P2")
  story.note(
    :planner,
    "The new fire lane runs through the courtyard. Please look again before the hearing.",
  )
  story.note(:parks, "I measure 19% now. If that's right, open space drops to 5 points.")
  story
}

fn orchard_commons(next_hearing: Date) -> Story {
  details = Details {
    name: "Orchard Commons",
    address: "240 Pippin Road",
    summary: "48 family homes beside a public orchard.",
    applicant_id: Cast.land_trust.id(),
    floor_area: 61_500,
    bonus: :medium,
    hearing: next_hearing,
  }

  var story = Story(shifted(next_hearing, -28), details, sheets)
  story.score(:affordable_homes, 20, ["G-002"], "24 of 48, held by the trust for 99 years.")
  story.score(:family_homes, 8, ["G-002", "A-102"], "20 of 48.")
  story.score(:open_space, 15, ["L-101"], "The orchard is a third of the site.")
  story.score(:tree_cover, 6, ["L-201"], "About 30%.")
  story.resubmit("L-201 Planting plan Rev B")
  story.score(:tree_cover, 10, ["L-201"], "Two more rows of apple trees bring it to 37%.")
  story.score(:cycling, 3, ["A-100"], "52 spaces.")
  story.score(:energy, 6, ["M-001", "A-105"], "Heat pumps, and panels on the south roof.")
  story
}

fn corn_exchange(next_hearing: Date) -> Story {
  details = Details {
    name: "Corn Exchange Lofts",
    address: "3 Market Square",
    summary: "36 homes above a restored market hall.",
    applicant_id: Cast.alder.id(),
    floor_area: 44_000,
    bonus: :small,
    hearing: next_hearing,
  }

  var story = Story(shifted(next_hearing, -35), details, sheets)
  story.score(:heritage, 7, ["A-201", "A-105"], "The hall, with its iron roof.")
  story.score(:frontage, 7, ["A-101"], "The arcade opens to the square again.")
  story.score(:affordable_homes, 14, ["G-002"], "6 of 36.")
  story.score(:walking, 9, ["C-201"], "The shelter serves routes 2 and 7.")
  story.score(:cycling, 6, ["A-100"], "64 spaces in the old grain cellar.")
  story.certify()
  story
}

fn ferry_landing(next_hearing: Date) -> Story {
  details = Details {
    name: "Ferry Landing",
    address: "1 Wharf Lane",
    summary: "Two towers with 260 homes, and a new stretch of river walk.",
    applicant_id: Cast.millrace.id(),
    floor_area: 245_000,
    bonus: :large,
    hearing: shifted(next_hearing, 14),
  }

  var story = Story(shifted(next_hearing, -20), details, sheets)
  story.score(:affordable_homes, 20, ["G-002", "A-102"], "66 of 260.")
  story.score(:open_space, 15, ["L-101"], "The river walk and the ferry plaza.")
  story.score(:stormwater, 9, ["C-101", "A-105"], "Green roofs and a cistern.")
  story.score(:cycling, 3, ["A-100"], "280 spaces.")
  story.resubmit("A-100 Basement plan Rev B\nA-102 Typical floor plan Rev C")
  story.note(:housing, "The new plan seems to move all the affordable homes to the north tower.")
  story
}

// It can't reach its target, even with full marks for what's left.
fn signal_house(next_hearing: Date) -> Story {
  details = Details {
    name: "Signal House",
    address: "77 Station Approach",
    summary: "90 studios beside the railway station.",
    applicant_id: Cast.alder.id(),
    floor_area: 52_000,
    bonus: :medium,
    hearing: shifted(next_hearing, 14),
  }

  var story = Story(shifted(next_hearing, -21), details, sheets)
  story.score(:affordable_homes, 8, ["G-002"], "9 of 90.")
  story.score(:family_homes, 0, ["G-002"], "All are studios.")
  story.score(:open_space, 0, ["L-101"], "The roof deck is only for residents.")
  story.score(:tree_cover, 3, ["L-201"], "Six street trees.")
  story.score(:walking, 9, ["C-201"], "A new way through to the platforms.")
  story.score(:energy, 3, ["M-001"], "No gas connection.")
  story.score(:heritage, 0, ["A-201"], "The signal box would be demolished.")
  story.note(:planner, "I'll suggest that they ask for 10% instead.")
  story
}

fn quarry_terraces(next_hearing: Date) -> Story {
  details = Details {
    name: "Quarry Terraces",
    address: "56 Limekiln Hill",
    summary: "30 stepped townhouses on the old quarry face.",
    applicant_id: Cast.land_trust.id(),
    floor_area: 39_000,
    bonus: :small,
    hearing: shifted(next_hearing, 28),
  }

  var story = Story(shifted(next_hearing, -12), details, sheets)
  story.score(:family_homes, 8, ["G-002", "A-102"], "22 of 30.")
  story
}
