// Sets the server against a plain model of the rules. Keep it apart from the code that it checks.
import json
import server/scenarios { power_loss, start }
import ../changes
import ./helpers { amend, change, Crew, found_mission, read_back, with_server }

with scenarios

// In this model, an instruction has two clauses and may gain a third. Each has a speed, and a
// readback may leave any of them out. `echo` rightly restates the chosen ones, and `garble` adds
// wording that can't be read.
type Speed = Int where 1 <= it <= 2
data Order { speed: Speed, is_cancelled: Bool = false }
type Touch = keep | cancel | amend(Speed)

type Step =
  | say(is_ann: Bool, [Order?; 3])
  | echo(is_ann: Bool, [Bool; 3])
  | garble(is_ann: Bool, [Bool; 3])
  | reword(is_first: Bool, Speed)
  | revise([Touch; 3], added: Speed?)
  | crash

type Steps = List<Step> where it.size <= 12

const orders = ["burn Aurora", "boost Borealis", "lower Cygnus"]

data Listener { confirmed: [Bool; 3] = [false; 3], status: Text = "waiting" }

// The rules in NOTES.md, for one readback. Returns the status of its reply.
fn Listener.hear(edit self, told: [Order], said: [Order?; 3], is_garbled: Bool) -> Int {
  is_blank = said == [none, none, none] and not is_garbled
  if is_blank and @status == "agreed" { return 422 }

  is_wrong = [0, 1, 2].any(at => said[at] is not none and said[at] != told.get(at))
  has_gap = [0, 1, 2].any(at => at < told.size and said[at] is none and not @confirmed[at])
  @status = if is_wrong {
    "differs"
  } else if is_blank or is_garbled {
    "unrecognized"
  } else if has_gap {
    "incomplete"
  } else {
    "agreed"
  }

  if is_wrong or is_garbled { @confirmed = [false; 3] }
  if @status == "agreed" {
    for at in 0..told.size { @confirmed[at] = true }
  }

  201
}

data Model {
  told: List<Order> = [Order { speed: 1 }, Order { speed: 1 }],
  listeners: [Listener; 2] = [Listener {}, Listener {}],
}

// The rules for one change. Returns the status of its reply.
fn Model.revise(edit self, touches: [Touch; 3], added: Speed?) -> Int {
  named = [0, 1, 2].filter(at => touches[at] is not :keep)
  if named.is_empty() and added is none { return 400 }
  if named.any(at => at >= @told.size) { return 404 }
  if named.any(at => @told[at].is_cancelled) or @told.all(each => each.is_cancelled) { return 409 }

  for at in named {
    if touches[at] is :amend(speed) {
      @told[at].speed = speed
    } else {
      @told[at].is_cancelled = true
    }
  }

  if added is some(speed) { @told.push(Order { speed }) }
  for edit listener in @listeners {
    for at in named { listener.confirmed[at] = false }
    if listener.status == "agreed" { listener.status = "amended" }
  }

  200
}

fn change_body(touches: [Touch; 3], added: Speed?) -> Text {
  cancel = [1, 2, 3].filter(number => touches[number - 1] is :cancel)
  rewordings = [0, 1, 2].filter_map(at => {
    :amend(speed) = touches[at] else return none
    changes.Rewording { clause: at + 1, text: "{orders[at]} {speed} m/s" }
  })

  var body = json.object().put("cancel", cancel).put("amend", rewordings)
  if added is some(speed) { body = body.put("add", "{orders[2]} {speed} m/s") }
  body.finish()
}

fn Model.speak(
  edit self,
  crew: Crew,
  path: Str,
  is_ann: Bool,
  said: [Order?; 3],
  is_garbled: Bool = false,
) {
  var text = [2, 1, 0].filter_map(at => said[at].map(order => {
    "{orders[at]} {order.speed}00 cm/s {if order.is_cancelled { "scrub" } else { "" }}"
  }))

  if is_garbled { text.push("{orders[0]} 50 mph") }
  expect read_back(if is_ann { crew.ann } else { crew.bo }, path, text.join(";")).status()
    == @listeners[if is_ann { 0 } else { 1 }].hear(@told, said, is_garbled)
}

test "the director's board agrees with a plain model" (steps: Steps) {
  set_time_limit(2m)
  with_server(() => {
    crew = found_mission()
    path = crew.posted("{orders[0]} 1 m/s; {orders[1]} 1 m/s")
    var model = Model {}
    for step in steps {
      match step {
        :say(is_ann, said) => model.speak(crew, path, is_ann, said)
        :echo(is_ann, chosen) | :garble(is_ann, chosen) => {
          var said: [Order?; 3] = [none; 3]
          for at, order in model.told {
            if chosen[at] { said[at] = order }
          }

          model.speak(crew, path, is_ann, said, is_garbled: step is :garble(_, _))
        }
        :reword(is_first, speed) => {
          at = if is_first { 0 } else { 1 }
          var touches = [Touch.keep; 3]
          touches[at] = :amend(speed)
          expect amend(crew.dana, path, at + 1, "{orders[at]} {speed} m/s").status()
            == model.revise(touches, none)
        }
        :revise(touches, speed) => {
          added = if model.told.size < 3 { speed } else { none }
          expect change(crew.dana, path, change_body(touches, added)).status()
            == model.revise(touches, added)
        }
        :crash => {
          power_loss()
          start([])
        }
      }

      board = crew.dana.get(path)
      expect board.int_at("clauses.size") == model.told.size
      expect board.json_at("is_cancelled") == "{model.told.all(order => order.is_cancelled)}"
      for index, listener in model.listeners {
        expect board.text_at("recipients.{index}.status") == listener.status
        expect board.json_at("recipients.{index}.unconfirmed_clauses") == json.encode(
          [1, 2, 3].filter(
            number => number <= model.told.size and not listener.confirmed[number - 1]
          )
        )
        own = (if index == 0 { crew.ann } else { crew.bo }).get(path)
        expect own.json_at("recipients.0") == board.json_at("recipients.{index}")
        expect own.json_at("clauses") == board.json_at("clauses")
      }

      owes = model.listeners.map(listener => listener.status != "agreed")
      expect crew.outstanding_lists()
        == [owes.has(true), owes[0], owes[1]].map(is_listed => [path].filter(_ => is_listed))
    }
  })
}
