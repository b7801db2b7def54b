import server/scenarios
import ./helpers { answer, person, staff, with_server }
import ./teams { Teams, expect_conflict, set_up, waiting_at }

with scenarios

test "an offer that's declined or withdrawn stays ended, until the next one replaces it" {
  with_server(() => {
    teams = set_up()
    Teams { ann, bo, cy, asia, .. } = teams
    first = teams.offer(bo, asia)
    expect answer(cy, first, "decline").status() == 204
    expect_conflict(answer(bo, first, "withdraw"), "offer_ended")
    expect teams.states(bo) == ["declined"] and waiting_at(asia).is_empty()

    second = teams.offer(bo, asia)
    expect second != first and teams.states(bo) == ["waiting"]
    expect answer(cy, first, "decline").status() == 404

    expect answer(ann, second, "withdraw").status() == 204
    expect_conflict(answer(cy, second, "decline"), "offer_ended")
    expect teams.states(bo) == ["withdrawn"] and asia.picture() == "[X] [] []"
  })
}

test "the other side of an offer gets 403, and anyone else 404, even once it has ended" {
  has_ended = each(false, true)
  with_server(() => {
    teams = set_up()
    Teams { ann, bo, cy, di, asia, .. } = teams
    id = teams.offer(bo, asia)
    if has_ended { expect answer(ann, id, "withdraw").status() == 204 }

    for (other_side, verb) in [(bo, "decline"), (cy, "withdraw")] {
      expect answer(other_side, id, verb).status() == 403
      for outsider in [di, staff()] {
        reply = answer(outsider, id, verb)
        expect reply.status() == 404 and reply.body == answer(outsider, 999_999, verb).body
      }
    }

    expect teams.states(bo) == [if has_ended { "withdrawn" } else { "waiting" }]
  })
}

test "a plain member on both sides of an offer may give either answer" {
  with_server(() => {
    teams = set_up()
    Teams { bo, europe, asia, .. } = teams
    both = person("ed")
    for board in [europe, asia] { board.admit(both) }
    for verb in ["decline", "withdraw"] {
      expect answer(both, teams.offer(bo, asia), verb).status() == 204
    }
  })
}
