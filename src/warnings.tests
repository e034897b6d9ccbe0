// Asha's full report 1 holds all of r99 and r199, and then their offers grow too large for her.
import json
import tasks
import server/scenarios { Reply }
import ./drawn { Of3 }
import ./phone { Report, counts, plenty, warning_of, withdrawals_due }
import ./sitapur { Scene, after_report_1, raised }

with scenarios

fn Scene.reword(self, plan: Str) { @publish(plan, is_reworded: true) }

fn Scene.reword_and_raise(self, plan: Str, urgency: Str = "routine") {
  @reword(plan)
  @raise(plan, urgency)
}

fn Scene.ask(edit self, max_bytes: Int = 500) -> Reply { @asha.report(max_bytes, warnings: true) }

// It has no `holds`, and names the report before it.
fn short_report(number: Int, warnings: Bool? = none, more: Bool? = none) -> Report {
  Report { number, since: number - 1, more, warnings, max_bytes: 500 }
}

test "a handset that asks is warned of a price whose offer doesn't fit" {
  after_report_1(scene => {
    scene.reword_and_raise("r199", "critical")
    warned = scene.ask()
    expect warned.body == `{"check_price":"r199"}` + "\n" and warned.body.size == 23
    expect counts(warned) == [some("1"), some("709"), none]

    for warnings in [none, some(false)] {
      plain = scene.asha.report(500, warnings: warnings)
      expect plain.body == "" and counts(plain) == counts(warned)
    }

    offer = scene.ask(999).body
    expect offer.size == 709 and scene.asha.store(offer) == "r199"
  })
}

test "a warning is only of a price, and only while its amount differs" {
  after_report_1(scene => {
    scene.reword("r199")
    scene.set("r199", "commission", 700)
    expect scene.ask().body == ""
    scene.raise("r199")
    expect scene.ask().body == warning_of("r199")
    scene.set("r199", "price", 19_900)
    expect scene.ask().body == ""
  })
}

test "warnings follow the offers" {
  after_report_1(scene => {
    scene.reword_and_raise("r199")
    scene.raise("r99")
    reply = scene.ask()
    expect reply.body.size == 71 and reply.header("changes-left") == "1"
    expect reply.body[48..] == warning_of("r199") and scene.asha.store(reply.body[..48]) == "r99"
  })
}

test "warnings go in the order of their offers" {
  after_report_1(scene => {
    scene.reword_and_raise("r199")
    scene.reword_and_raise("r99", "critical")
    reply = scene.ask()
    expect reply.body == warning_of("r99") + warning_of("r199") and reply.body.size == 45
    expect counts(reply) == [some("2"), some("708"), none]
  })
}

test "a plan that's due a withdrawal, or isn't held, gets no warning" {
  after_report_1(scene => {
    scene.withdraw("r199")
    for plan in ["r199", "r299"] { scene.publish(plan, is_reworded: true, price: raised) }
    reply = scene.ask()
    expect reply.body == `{"withdraw":"r199"}` + "\n"
    expect withdrawals_due(reply) == 1 and reply.header("changes-left") == "2"
  })
}

test "new terms at the same price get no warning, and a warned plan stays sellable" {
  after_report_1(scene => {
    scene.publish("r199", is_reworded: true, days: 24)
    expect scene.ask().body == ""
    scene.raise("r199")
    expect scene.ask().body == warning_of("r199")
    expect scene.shown("can_sell") == `["r199","r99"]`
    expect scene.shown("outdated_prices.size") == "1"
    expect scene.shown("outdated_prices.0.plan") == `"r199"`
  })
}

test "each short report asks for itself, and a piece gets no warning" {
  after_report_1(scene => {
    scene.reword_and_raise("r199")
    expect scene.asha.send(short_report(2, warnings: true)).body == warning_of("r199")
    plain = scene.asha.send(short_report(3))
    expect plain.status() == 200 and plain.body == ""
    piece = scene.asha.send(short_report(4, warnings: true, more: true))
    expect piece.status() == 202 and piece.body == "" and counts(piece) == [none, none, none]
    for value in [`"yes"`, `"true"`, "null", "1", "0", "[]"] {
      expect scene.asha.send_with(short_report(5), "warnings", value).status() == 400
    }

    // Nor is it carried over from a piece.
    expect scene.asha.send(short_report(5)).body == ""
  })
}

test "warnings stay within the limit, where a shorter one may pass a more useful one" {
  after_report_1(scene => {
    for plan in ["r199", "r99"] { scene.reword_and_raise(plan) }
    expect scene.ask(45).body == warning_of("r199") + warning_of("r99")
    expect scene.ask(each(23, 44)).body == warning_of("r199")
    expect scene.ask(22).body == warning_of("r99")
    expect scene.ask(each(0, 21)).body == ""
  })
}

test "a warning never takes the room of a less useful offer" {
  after_report_1(scene => {
    scene.reword_and_raise("r199", "critical")
    scene.raise("r99")
    offer = scene.asha.report(48).body
    expect offer.size == 48 and scene.ask(70).body == offer
    expect scene.ask(71).body == offer + warning_of("r199")
    expect scene.ask(47).body == warning_of("r199") + warning_of("r99")
  })
}

test "a withdrawal is followed by a warning once that fits, and by the offer once that does" {
  after_report_1(scene => {
    scene.reword_and_raise("r199")
    scene.withdraw("r99")
    withdrawal = `{"withdraw":"r99"}` + "\n"
    warned = withdrawal + warning_of("r199")
    for (max_bytes, body) in [
      (18, Text("")),
      (19, withdrawal),
      (41, withdrawal),
      (42, warned),
      (727, warned),
    ] {
      reply = scene.ask(max_bytes)
      expect reply.body == body and withdrawals_due(reply) == 1
    }

    whole = scene.ask(728)
    expect whole.body.size == withdrawal.size + 709 and withdrawals_due(whole) == 1
    expect scene.asha.store(whole.body) == "-r99 r199"
  })
}

test "a warning may use the room that's too small for a withdrawal" {
  after_report_1(scene => {
    long_name = "p".repeat(40)
    scene.publish(long_name)
    expect scene.asha.sync() == long_name
    scene.withdraw(long_name)
    scene.raise("r99")

    // The withdrawal takes 56 bytes, and r99's price would fit but has to wait for it.
    reply = scene.ask(55)
    expect reply.body == warning_of("r99") and counts(reply) == [some("2"), some("56"), some("1")]
    expect scene.asha.store(scene.ask(56).body) == "-{long_name}"
  })
}

test "a reply that races with a plan's return either warns of it or withdraws it" {
  after_report_1(scene => {
    scene.reword_and_raise("r199")
    report = scene.asha.next_report(500, warnings: true)
    bodies = simulate(only: [], () => tasks.map_index(2, i => if i == 0 {
      scene.withdraw("r199")
      scene.publish("r199", is_reworded: true, price: raised)
      ""
    } else {
      scene.asha.send(report).body
    }))

    expect [warning_of("r199"), `{"withdraw":"r199"}` + "\n"].has(bodies[1])
  })
}

test "a handset goes on showing a warning until a reply has room to say that it's over" {
  after_report_1(scene => {
    scene.reword_and_raise("r199", "critical")
    scene.raise("r99")
    first_published = copy scene.asha.holds
    for (max_bytes, changes) in [(500, "r99"), (70, "r99"), (0, "")] {
      expect scene.asha.listen(max_bytes) == changes and scene.asha.warned_of.keys() == ["r199"]
      scene.asha.holds = first_published
    }

    scene.set("r199", "price", 19_900)
    expect scene.asha.listen(500) == "r99" and scene.asha.warned_of.is_empty()
  })
}

type Room = Int where 0 <= it <= 250

type Step =
  | publish(plan: Of3, is_reworded: Bool, is_raised: Bool)
  | withdraw(plan: Of3)
  | listen(max_bytes: Room, asks: Bool, lines_heard: Of3?)

type Steps = List<Step> where it.size <= 30

// The plans whose prices her supervisor sees as outdated.
fn Scene.outdated(self) -> Set<Text> {
  Set.of(json.parse(@shown("outdated_prices")).root().items().map(it => it.at("plan").text()))
}

// A warning lasts for just as long as the handset can't know that its price is right.
fn Scene.check_listening(edit self, max_bytes: Int, asks: Bool, lines_heard: Int?) {
  before = copy @asha.warned_of
  unused = max_bytes - @asha.report(max_bytes, warnings: asks).body.size
  changes = @asha.listen(max_bytes, asks, lines_heard else plenty)
  stored = Set.of(changes.words().map(change => Text(change.trim_prefix("-"))))
  wrong = @outdated().difference(stored)

  expect @asha.warned_of.has_all(before.intersection(wrong))
  expect before.difference(stored).union(wrong).has_all(@asha.warned_of)
  if asks and lines_heard is none and unused >= 59 { expect @asha.warned_of == wrong }
}

test "a handset that keeps its duty never loses a warning while its price is wrong" (steps: Steps) {
  set_time_limit(120s)
  after_report_1(scene => {
    // The longest name has the longest warning. She starts with a warning of every plan.
    plans: List<Text> = ["r99", "r199", "p".repeat(40)]
    scene.publish(plans[2])
    expect scene.asha.sync() == plans[2]
    for plan in plans { scene.reword_and_raise(plan) }
    scene.check_listening(500, true, none)

    for step in steps {
      match step {
        :publish(at, is_reworded, is_raised) =>
          scene.publish(plans[at], is_reworded, if is_raised { raised } else { 19_900 })
        :withdraw(at) => _ = scene.manager.delete(scene.path(plans[at]))
        :listen(max_bytes, asks, lines_heard) => scene.check_listening(max_bytes, asks, lines_heard)
      }
    }
  })
}
