// Plays a planning season in any order at all, and compares it with a model of what should count.
import calls { Seen }
import server/scenarios
import ./groups { add_group }
import ./main { play }
import ./orders { finish_order, ShownOrder }
import ./request { Status }
import ./review
import ./utility { Engineer, small_utility, Utility }
import ./requests

type Who = ann | bo
type Few = Int where 0 <= it <= 9

type Step =
  | hand_in(Who, Few, Few)
  | accept(Who)
  | send_back(Who)
  | group(Who, Bool)
  | finish
  | reopen

data Asked { status: Status? = none, planned: Int = 0, spares: Int = 0, is_grouped: Bool = false }
data Model { districts: [Asked; 2] = [Asked {}, Asked {}], is_final: Bool = false }

// Returns false if the server should refuse the step.
fn Model.apply(edit self, step: Step) -> Bool {
  if @is_final != (step is :reopen) { return false }
  match step {
    :hand_in(who, planned, spares) => {
      edit asked = @districts[Int(who)]
      if asked.status is some(:handed_in) | some(:accepted) { return false }
      asked = Asked { status: :handed_in, planned, spares, is_grouped: asked.is_grouped }
    }
    :accept(who) => {
      if @districts[Int(who)].status is not some(:handed_in) { return false }
      @districts[Int(who)].status = :accepted
    }
    :send_back(who) => {
      if @districts[Int(who)].status is none | some(:returned) { return false }
      @districts[Int(who)].status = :returned
    }
    :group(who, is_grouped) => @districts[Int(who)].is_grouped = is_grouped
    :finish => {
      if @districts.any(asked => asked.status is some(:handed_in)) { return false }
      @is_final = true
    }
    :reopen => @is_final = false
  }

  true
}

// The order for the 25 kVA, of which 3 are in stock.
fn Model.order(self) -> Int {
  accepted = @districts.filter(asked => asked.status is some(:accepted))
  spares = accepted.map(asked => asked.spares)
  reserve = if accepted.all(asked => asked.is_grouped) { spares.sum() } else { spares.max() else 0 }
  max(0, accepted.sum(asked => asked.planned) + reserve - 3)
}

fn Utility.engineer(self, who: Who) -> Engineer {
  if who is :ann { @ann } else { @bo }
}

fn Utility.revision(self, who: Who) -> Seen<Int> {
  Seen.of(
    @officer.send(Server.requests.one(2028, @engineer(who).district_id))?.request?.revision else 0
  )
}

fn Utility.perform(self, step: Step, group_id: Text) {
  match step {
    :hand_in(who, planned, spares) => @engineer(who).hand_in([(planned, spares)])
    :accept(who) =>
      @officer.send(Server.review.accept(2028, @engineer(who).district_id, @revision(who)))
    :send_back(who) => @officer.send(
      Server.review.send_back(2028, @engineer(who).district_id, @revision(who), "No.")
    )
    :group(who, is_grouped) => {
      @officer.send(
        Server.groups.place(
          @engineer(who).district_id,
          2028,
          if is_grouped { some(group_id) } else { none },
        )
      )
    }
    :finish => finish_order(@officer)
    :reopen => {
      signed_at = @officer.send(Server.orders.show(2028, :accepted))?.sign_off?.at
      @officer.send(Server.orders.reopen(2028, Seen.of(signed_at else Moment.epoch())))
    }
  }
}

test "in any season, the order and who may see it follow what was accepted" (steps: [Step; 30])
    with scenarios {
  set_time_limit(120s)
  play(() => {
    utility = small_utility()
    gulf = add_group(utility.officer, "Gulf", [])
    var model = Model {}
    for step in steps {
      if model.apply(step) {
        utility.perform(step, gulf)
      } else {
        expect utility.perform(step, gulf) fails e and e.kind is :invalid | :not_found
      }

      shown = utility.officer.send(Server.orders.show(2028, :accepted))
      expect shown?.order.lines[0].units.order == model.order()
      for who in Who.all {
        is_handed_in = model.districts[Int(who)].status is some(:handed_in) | some(:accepted)
        seen = utility.engineer(who).client.send(Server.orders.show(2028, :accepted))
        expect seen
          == if is_handed_in { shown.map(it => ShownOrder { ..it, terms: none }) } else { none }
      }
    }
  })
}
