// Plans for workshops that are short of materials. The parade is tomorrow, and nothing is wasted.
import json
import keys { KeyChecks }
import server/scenarios
import ./helpers {
  Person, add_design, add_material, add_sewer, admin, assign, balances, issue, set_parade,
  with_server,
}

with scenarios
with Keys, KeyChecks = helpers.test_keys()

const plume = 1
const velvet = 2
const bead = 3

fn open_store(plumes: Int, beads: Int) {
  set_parade("2027-03-02")
  _ = (add_material("plume", plumes), add_material("velvet", 0), add_material("bead", beads))
}

// For each of her designs, longest first.
fn can_finish(sewer: Person) -> List<Int> {
  outlook = sewer.client.get("/sewers/{sewer.id}/outlook")
  json.parse(outlook.body).at("work").items().map(work => work.at("can_finish").int())
}

// Ana's cape would take all of her time, but has no velvet. She holds three plumes and three beads.
fn ana_with_four_designs(spare_beads: Int, bias_minutes: Int) -> (Person, Person) {
  open_store(plumes: 3, beads: 3 + spare_beads)
  (ana, bia, lace) =
    (add_sewer("Ana", 180), add_sewer("Bia", bias_minutes), add_material("lace", 1))
  _ = assign(ana, add_design("cape", [(velvet, 1, 0)], minutes: 180), 1)
  _ = assign(ana, add_design("skirt", [(lace, 1, 0), (bead, 3, 0)], minutes: 100), 1)
  _ = assign(ana, add_design("hat", [(plume, 1, 0)]), 3)
  _ = assign(ana, add_design("belt", [(bead, 1, 0)], minutes: 50), 3)
  _ = issue(ana, [(plume, 3), (bead, 3)])
  (ana, bia)
}

test "once her beads have gone with the skirt, her hats don't go and leave her only belts" {
  with_server(() => {
    (ana, bia) = ana_with_four_designs(spare_beads: 0, bias_minutes: 280)
    expect admin().get("/plan").int_at("moves.size") == 1
    expect admin().post("/plan/moves", "").int_at("items.size") == 1
    expect can_finish(ana) == [0, 3, 0] and balances(ana, "held") == [3, 0]
    expect can_finish(bia) == [1]
  })
}

test "her hats do go once her belts have gone too" {
  with_server(() => {
    (ana, bia) = ana_with_four_designs(spare_beads: 3, bias_minutes: 430)
    expect admin().post("/plan/moves", "").int_at("items.size") == 3
    expect can_finish(ana) == [0] and can_finish(bia) == [1, 3, 3]
  })
}
