// Writes that are sent again, after a crash or the loss of a role.
import tasks
import server/scenarios { Reply }
import ./helpers { amend, Crew, found_mission, plan, read_back, with_server }

with scenarios

fn keyed_write(crew: Crew, first: Str, second: Str, i: Int) -> Reply {
  dana = crew.dana.with_header("idempotency-key", "key-{i}")
  match i {
    0 => read_back(crew.ann.with_header("idempotency-key", "key-0"), first, plan)
    1 => amend(dana, second, 1, "burn Aurora 3 m/s")
    else => Crew { ..crew, dana }.send(plan)
  }
}

// `simulate` runs this with a crash, a power loss or a disk fault at each write and sync in turn.
test "whatever fails, what was accepted is kept, and a retry isn't counted twice" {
  with_server(() => {
    crew = found_mission()
    (first, second) = (crew.posted(plan), crew.posted(plan))
    _ = read_back(crew.bo, second, plan)
    replies = simulate(() => tasks.map_index(3, i => keyed_write(crew, first, second, i)))

    if replies[0].end is :status(201) {
      expect crew.dana.get(first).text_at("recipients.0.status") == "agreed"
    }

    if replies[1].end is :status(200) {
      expect crew.dana.get(second).text_at("recipients.1.status") == "amended"
    }

    if replies[2].end is :status(201) {
      expect crew.dana.get("{crew.path}/instructions/{replies[2].text_at("id")}").status() == 200
    }

    expect tasks.map_index(3, i => keyed_write(crew, first, second, i).status()) == [201, 200, 201]
    expect crew.dana.get(first).int_at("recipients.0.readback.attempt") == 1
    expect crew.dana.get(second).int_at("clauses.0.revision") == 2
    expect crew.dana.get("{crew.path}/instructions").int_at("instructions.size") == 3
  })
}

test "a retry shows nothing to someone who has since been dismissed or demoted" {
  is_dismissed = each(true, false)
  with_server(() => {
    crew = found_mission()
    path = crew.posted(plan)
    seat = "{crew.path}/crew/ann"
    expect crew.dana.put(seat, `{"role":"director"}`).status() == 200
    (speaker, amender) =
      (crew.ann.with_header("idempotency-key", "a"), crew.ann.with_header("idempotency-key", "b"))
    expect read_back(speaker, path, plan).text_at("status") == "agreed"
    board = amend(amender, path, 1, "roll Aurora").body

    // While she keeps her role, a retry gets the first reply.
    expect crew.dana.put(seat, `{"role":"director"}`).status() == 200
    expect amend(amender, path, 1, "roll Aurora").body == board

    if is_dismissed {
      expect crew.dana.delete(seat).status() == 204
    } else {
      expect crew.dana.put(seat, `{"role":"operator"}`).status() == 200
    }

    for retry in [read_back(speaker, path, plan), amend(amender, path, 1, "roll Aurora")] {
      expect retry.status() == 409 and retry.text_at("error") == "already_done"
    }

    expect crew.dana.get(path).int_at("clauses.0.revision") == 2
  })
}
