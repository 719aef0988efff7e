// Runs generated steps on the server and on a plain list of registrations, and compares them after
// each. The model calls none of the server's code.
import server/scenarios { kill, move_clock, start }
import ./scenes { Camp, texts_at, with_camp }

// There are six registrations, so that steps often involve the same ones.
type Who = Int where 0 <= it < 6

type Step =
  | move(Who, Who)
  | split(Who)
  | join(Who, Who)
  | join_and_undo(Who, Who)
  | lose_card(Who)
  | merge(Who, Who)
  | undo_merge(Who)
  | serve(Who)
  | collect(Who, Who)
  | next_day
  | crash

type Steps = List<Step> where it.size <= 20

data Record { id: Text, card: Text, merged_into: Who? = none, has_eaten: Bool = false }
data Model { records: List<Record> = [], kitchen_by_card: Map<Text, Text> = Map() }

fn Model.is_counted(self, who: Who) -> Bool { @records[who].merged_into is none }

fn Model.person_behind(self, who: Who) -> Who {
  if @records[who].merged_into is some(other) { @person_behind(other) } else { who }
}

const everyone: List<Who> = [0, 1, 2, 3, 4, 5]

fn Model.is_hungry(self, who: Who) -> Bool {
  not everyone.any(other => @person_behind(other) == who and @records[other].has_eaten)
}

fn Model.on_card(self, card: Str) -> List<Who> {
  everyone.filter(who => @is_counted(who) and @records[who].card == card)
}

fn Model.is_live(self, card: Str) -> Bool { not @on_card(card).is_empty() }

fn Model.change_card(edit self, from: Str, to: Str) {
  for edit record in @records {
    if record.card == from { record.card = to }
  }
}

fn Model.take_step(edit self, camp: Camp, step: Step) {
  match step {
    :move(who, host) => {
      (from, to) = (@records[who].card, @records[host].card)
      works = @is_counted(who) and @is_live(to) and from != to
      expect camp.move([@records[who].id], from, to).status() == if works { 200 } else { 409 }
      if works { @records[who].card = to }
    }
    :split(who) => {
      reply = camp.split([@records[who].id], @records[who].card, camp.school)
      expect reply.status() == if @is_counted(who) { 201 } else { 409 }
      if not @is_counted(who) { return }
      @records[who].card = reply.text_at("number")
      @kitchen_by_card[reply.text_at("number")] = camp.school
    }
    :join(who, host) | :join_and_undo(who, host) => {
      (from, to) = (@records[who].card, @records[host].card)
      works = @is_live(from) and @is_live(to) and from != to
      reply = camp.join(from, to)
      expect reply.status() == if works { 201 } else { 409 }
      if not works { return }
      if step is :join(_, _) { return @change_card(from, to) }
      expect camp.volunteer.delete("/joins/{reply.text_at("id")}").status() == 200
    }
    :lose_card(who) => {
      lost = @records[who].card
      reply = camp.volunteer.post("/cards/{lost}/replacement", "")
      expect reply.status() == if @is_live(lost) { 201 } else { 409 }
      if not @is_live(lost) { return }
      @change_card(lost, reply.text_at("number"))
      @kitchen_by_card[reply.text_at("number")] =
        @kitchen_by_card.get(lost) else panic("it was issued")
    }
    :merge(who, into) => {
      works = @is_counted(who) and @is_counted(into) and who != into
      reply = camp.merge(@records[who].id, @records[into].id)
      expect reply.status() == if works { 201 } else { 409 }
      if works { @records[who].merged_into = into }
    }
    :undo_merge(who) => {
      reply = camp.coordinator.delete("/merges/{@records[who].id}")
      expect reply.status() == if @is_counted(who) { 404 } else { 200 }
      @records[who].merged_into = none
    }
    :serve(who) => {
      card = @records[who].card
      if not @is_live(card) {
        expect camp.serve(card).status() == 409
        return
      }

      hungry = @on_card(card).filter(member => @is_hungry(member))
      expect texts_at(camp.serve(card), "people", "id") == hungry.map(member => @records[member].id)
      for member in hungry { @records[member].has_eaten = true }
    }
    :collect(who, neighbor) => {
      works = @is_counted(who) and @is_counted(neighbor) and who != neighbor
      reply = camp.name_collector(@records[who].id, @records[neighbor].id)
      expect reply.status() == if works { 200 } else { 409 }
      if not works { return }
      served = camp.serve(@records[neighbor].card, [@records[who].id])
      expect served.int_at("portions") == if @is_hungry(who) { 1 } else { 0 }
      if @is_hungry(who) { @records[who].has_eaten = true }
    }
    :next_day => {
      move_clock(24h)
      for edit record in @records { record.has_eaten = false }
    }
    :crash => {
      kill()
      start([])
    }
  }
}

fn Model.check(self, camp: Camp) {
  for card, _ in @kitchen_by_card {
    members = @on_card(card)
    expect camp.people_on(card) == members.map(who => @records[who].id)
    if @is_live(card) {
      expect camp.due(card).int_at("portions") == members.count(who => @is_hungry(who))
    }

    // A card that no longer works leads to one that does.
    var next = card
    for _ in 0..@kitchen_by_card.size {
      if not @is_live(next) { next = camp.card(next).text_at("see_card") }
    }

    expect @is_live(next)
  }

  expect camp.head_counts() == [camp.park, camp.school].map(kitchen => {
    everyone.count(who => @is_counted(who) and @kitchen_by_card.get(@records[who].card) == kitchen)
  })
}

test "the server agrees with a plain list of registrations" (steps: Steps) with scenarios {
  with_camp(camp => {
    // They're all suspected duplicates, which mustn't make a difference.
    var model = Model {}
    for kitchen in [camp.park, camp.park, camp.school] {
      family = camp.register(kitchen, [("Ali Kaya", 40), ("Su Kaya", 9)])
      model.kitchen_by_card[family.card] = kitchen
      for id in family.people { model.records.push(Record { id, card: family.card }) }
    }

    for step in steps {
      model.take_step(camp, step)
      model.check(camp)
    }
  })
}
