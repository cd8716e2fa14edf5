// Takes the server and the plain model through the same random steps, and checks that they accept
// the same ones. walk.tests then compares what people see, and mail_walks.tests checks their mail.
import random { Rng }
import time
import server/scenarios { TestClient }
import ./answers
import ./asks
import ./cast {
  Supper, bo_id, board_of, changing_details, cy_id, di_id, friday, march, saturday, start_supper,
  sunday, supper_plan, working_supper,
}
import ./dates
import ./fixing
import ./gathering { Answer, Details }
import ./guests { NewGuest }
import ./invitations
import ./matching
import ./model { Model, Person, Place, Step }
import ./reminders

pub type Walker {
  pub readonly id: Text,
  pub rng: Rng,
  pub expected: Model,
  // the guests who've never been off the list
  pub readonly stayers: List<Person> = [:bo, :cy, :di],
  clients: List<TestClient>,      // in Person's order
  codes: Map<Int, Text> = Map(),  // each personal link that there has been, by guest id
}

pub fn Walker.at_supper(seed: u64) -> Walker { Walker(seed, start_supper()) }

// Bo and Cy have said yes to Friday, Di could rearrange, and Ann has just fixed it.
pub fn Walker.at_fixed_supper(seed: u64) -> Walker {
  var walker = Walker(seed, working_supper())
  for person in [Person.bo, :cy] { walker.expected.apply(person, :answer(friday, :yes)) }
  walker.expected.apply(:di, :answer(friday, :could_rearrange))
  walker.client(:ann).send(Server.fixing.fix(walker.id, friday))
  walker.expected.apply(:ann, :fix(friday))
  walker
}

fn Walker.new(seed: u64, supper: Supper) -> Walker {
  Supper { id, ann, bo, cy, di } = supper
  Walker { id, rng: random.new(seed), expected: model_of_supper(), clients: [ann, bo, cy, di] }
}

fn model_of_supper() -> Model {
  Model {
    needed: 2,
    venue: "Ann's flat",
    last_id: di_id,
    days: Map.of_pairs([(friday, 5), (saturday, 6), (sunday, 7)]),
    places: Map.of_pairs([
      (bo_id, Place { name: "Bo", holder: :bo, is_essential: true }),
      (cy_id, Place { name: "Cy", holder: :cy }),
      (di_id, Place { name: "Di", holder: :di }),
    ]),
  }
}

pub fn Walker.client(self, person: Person) -> TestClient { @clients[Int(person)] }

pub fn Walker.pick<T: Copy>(edit self, choices: [T]) -> T {
  @rng.choice(choices) else panic("no choices")
}

pub fn Walker.take_step(edit self) {
  board = board_of(@client(:ann), @id)
  for guest in board.guests {
    if guest.standing is :invited(code) { @codes[guest.id] = code }
  }

  (person, step) = @draw_move()
  code = if step is :take_place(guest_id) { copy @codes[guest_id] } else { board.group_code }
  status = send(@client(person), step, @id, code, details_of(@expected))
  if @expected.allows(person, step) {
    expect status == 200
    @expected.apply(person, step)
  } else {
    expect status is 400 | 403 | 404
  }

  @stayers.retain(guest => @expected.place_of(guest) is not none)
}

// ## Drawing a step

// A kind of step is drawn in proportion to its weight.
table Kind     | weight: Int {
  answer       | 40
  ask          | 15
  reply        | 8
  withdraw     | 3
  fix          | 6
  reopen       | 7
  star         | 4
  set_turnout  | 3
  move         | 8
  join         | 3
  take_place   | 4
  leave        | 2
  invite       | 5
  merge        | 4
  remove_guest | 1
  add_date     | 1
  remove_date  | 1
  remind       | 6
  remind_all   | 2
  choose_day   | 7
  clear_day    | 1
}

// Most random moves are refused, so this usually looks for one of the same kind that isn't.
fn Walker.draw_move(edit self) -> (Person, Step) {
  position = @rng.weighted(Kind.all.map(it => F64(it.weight))) else panic("there are weights")
  (kind, tries) = (Kind.all[position], if @rng.chance(0.75) { 200 } else { 0 })
  var move = (@pick(Person.all), @draw_step(kind))
  for _ in 0..tries {
    if @expected.allows(move.0, move.1) { break }
    move = (@pick(Person.all), @draw_step(kind))
  }

  move
}

fn Walker.draw_step(edit self, kind: Kind) -> Step {
  any_id = @rng.below(@expected.last_id + 2)  // It may be stale, unused or of the wrong kind.
  date_id = @pick(@expected.days.keys() + [any_id])
  guest_id = @pick(@expected.places.keys() + [any_id])
  kept_ids = @codes.keys()
  match kind {
    :answer => :answer(date_id, @pick([Answer.yes, :yes, :could_rearrange, :could_rearrange, :no]))
    :ask => :ask(date_id, guest_id)
    :reply => :reply(date_id, @rng.chance(0.6))
    :withdraw => :withdraw(date_id, guest_id)
    :fix => :fix(date_id)
    :reopen => :reopen(date_id)
    :star => :star(guest_id, @rng.chance(0.3))
    :set_turnout => :set_turnout(@pick([1, 1, 2, 3]))
    :move => :move(@pick(["Ann's flat", "The Crown", ""]))
    :join => :join
    :take_place => if kept_ids.is_empty() { :join } else { :take_place(@pick(kept_ids)) }
    :leave => :leave
    :invite => :invite(@pick(["Gran", "Uncle"]), @rng.chance(0.3))
    :merge => :merge(@pick(kept_ids + [any_id]), guest_id)
    :remove_guest => :remove_guest(guest_id)
    :add_date => :add_date(@pick([2, 5, 7, 9]))
    :remove_date => :remove_date(date_id)
    :remind => :remind(guest_id)
    :remind_all => :remind_all
    :choose_day => :choose_day(max(1, @expected.today + @pick([-1, 0, 1, 1, 2])))
    :clear_day => :choose_day(none)
  }
}

// ## Sending it

// Returns the reply's status. `code` is the link to join by, and `shown` is what's on screen.
fn send(client: TestClient, step: Step, id: Str, code: Str, shown: Details) -> Int {
  reply = match step {
    :answer(date_id, answer) => client.post_call(Server.answers.set(id, date_id, answer))
    :reply(date_id, is_yes) => client.post_call(Server.asks.reply(id, date_id, is_yes, ""))
    :join | :take_place(_) => client.post_call(Server.invitations.accept(code))
    :leave => client.post_call(Server.invitations.leave(id))
    :ask(date_id, guest_id) => client.post_call(Server.asks.send(id, date_id, guest_id, ""))
    :withdraw(date_id, guest_id) => client.post_call(Server.asks.withdraw(id, date_id, guest_id))
    :fix(date_id) => client.post_call(Server.fixing.fix(id, date_id))
    :reopen(date_id) => client.post_call(Server.fixing.reopen(id, date_id))
    :star(guest_id, is_essential) =>
      client.post_call(Server.guests.set_essential(id, guest_id, is_essential))
    :set_turnout(wanted) =>
      client.post_call(changing_details(id, shown, it => { it.min_turnout = wanted }))
    :move(venue) => client.post_call(changing_details(id, shown, it => { it.place = venue }))
    :choose_day(day) =>
      client.post_call(changing_details(id, shown, it => { it.answer_by = in_march(day) }))
    :remind(guest_id) => client.post_call(Server.reminders.send(id, guest_id))
    :remind_all => client.post_call(Server.reminders.send_to_all(id))
    :invite(name, is_essential) =>
      client.post_call(Server.guests.add(id, NewGuest { name, is_essential }))
    :merge(named_id, picked_id) => client.post_call(Server.matching.merge(id, named_id, picked_id))
    :remove_guest(guest_id) => client.post_call(Server.guests.remove(id, guest_id))
    :add_date(day) => client.post_call(Server.dates.add(id, [march(day)]))
    :remove_date(date_id) => client.post_call(Server.dates.remove(id, date_id))
  }

  reply.status()
}

fn details_of(expected: Model) -> Details {
  Details {
    ..supper_plan(expected.needed).details,
    place: expected.venue,
    answer_by: in_march(expected.answer_by),
  }
}

pub fn in_march(day: Int?) -> time.Date? { day.map(it => march(it).day) }
