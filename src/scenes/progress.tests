// `progress.is_paid_once` is proved of `progress.next`. This shows that the database lets a saved
// piece take just the same steps, whichever route or program changes it.
import keys { KeyChecks }
import sql { Statement }
import server/scenarios
import /src/progress { State, Step }
import ./helpers { add_sewer, database_takes, database_takes_all, with_server }

with scenarios
with Keys, KeyChecks = helpers.test_keys()

// Makes a change, and gives the piece the verdict and the payment that go with its new state, so
// that no other rule objects.
fn takes_with_records(change: Statement, id: Int) -> Bool {
  database_takes_all([
    change,
    "delete from piece_check where piece_id = {id}",
    "delete from paid_piece where piece_id = {id}",
    "delete from payment where id = {id}",
    """
      insert into piece_check (piece_id, verdict, note, recorded_by)
      select id, case when state = 'scrapped' then 'scrap' else 'accept' end, '', 1
      from piece where id = {id} and state in ('accepted', 'paid', 'scrapped')
      """,
    """
      insert into payment (id, sewer_id, amount, pieces, recorded_by)
      select id, sewer_id, 5, 1, 1 from piece where id = {id} and state = 'paid'
      """,
    "insert into paid_piece (piece_id, payment_id) select id, id from payment where id = {id}",
  ])
}

test "the database lets a piece go from one state to another only where a step leads" {
  with_server(() => {
    expect add_sewer("Ana").id == 2

    // It takes no materials, so her holdings have nothing to match.
    expect database_takes(
      "insert into design (name, pay, minutes, repair_minutes) values ('air', 5, 1, 1)"
    )
    var id = 0
    for from in State.all {
      for to in State.all.filter(other => other != from) {
        id += 1
        expect takes_with_records(
          "insert into piece (id, design_id, sewer_id, state) values ({id}, 1, 2, {from})",
          id,
        )
        is_taken = takes_with_records("update piece set state = {to} where id = {id}", id)
        is_step = Step.all.any(step => progress.next(from, step) == to)
        expect (from, to, is_taken) == (from, to, is_step)
      }
    }
  })
}
