// Runs the real server beside a plain list of pots that's written from NOTES.md, and compares what
// each person is told after every step.
import calls { Edit, Seen }
import server/scenarios { TestClient, kill, start }
import ../share/measures { Kiln, Kind }
import ./account { joined, signed_in }
import ./firings
import ./kiln { set_kiln, small_kiln, technician_with_kiln }
import ./loading { stop_held }
import ./loads { confirm_held, set_temperature, start_next, unload_kiln }
import ./main { play }
import ./people { id_of }
import ./plans { Plan }
import ./pot { Details }
import ./pots { SeenPot, sized }
import ./shelf_list { return_to_queue }
import ./whereabouts { Whereabouts }

type Person = ann | bo | tess  // Tess is the technician.
type Ticket = Int where 1 <= it <= 6

table Sample | height: Int | area: Int | kind: Kind | temperature: Int | lowest: Int
    | highest: Int {
  cup   | 8  | 60  | :bisque | 1000 | 1000 | 1000
  tile  | 2  | 100 | :glaze  | 1000 | 980  | 1220
  plate | 3  | 250 | :glaze  | 1220 | 1220 | 1220
  bowl  | 6  | 100 | :glaze  | 1280 | 1250 | 1300
  vase  | 24 | 200 | :glaze  | 1240 | 1200 | 1260
  urn   | 39 | 400 | :glaze  | 1220 | 1220 | 1220
}

// What the kiln's controller offers. These are at, between and just past the samples' ends.
table Program | temperature: Int {
  bisque      | 1000
  low         | 1199
  stoneware   | 1220
  middle      | 1250
  high        | 1260
  highest     | 1300
}

type Step =
  | list(Person, Sample)
  | correct(Person, Ticket, Sample)
  | remove(Person, Ticket)
  | set_aside(Person, Ticket)
  | put_back(Person, Ticket)
  | collect(Person, Ticket)
  | measure(is_tall: Bool)
  | start
  | change_temperature(Person, Program)
  | stop
  | confirm
  | unload
  | disable_bo
  | enable_bo
  | crash

type Steps = List<Step> where it.size <= 24
type Place = queue | aside | held | kiln | ready | home | removed

data PlainPot {
  owner: Person,
  details: Details,
  place: Place = :queue,
  reason: Text = "",
  has_seen_a_load: Bool = false,
  firing: (Kind, Int)? = none,  // that of the last loading which it was in
}

// A pot's ticket is its position, counted from 1.
data PlainStudio {
  clients: List<TestClient>,
  pots: List<PlainPot> = [],
  kiln: Kiln = small_kiln,
  disabled: Person? = none,
}

fn details_of(sample: Sample) -> Details {
  Details {
    ..sized(sample.name, sample.height, sample.area, sample.temperature, sample.kind),
    lowest: sample.lowest,
    highest: sample.highest,
  }
}

fn PlainStudio.client(self, who: Person) -> TestClient { @clients[Int(who)] }

fn PlainStudio.seen(self, ticket: Int) -> Seen<SeenPot> {
  Seen.of(SeenPot { ticket, details: @pots[ticket - 1].details })
}

fn PlainStudio.fits(self, details: Details) -> Bool { details.height + 2 <= @kiln.height }

// Whether the pot is theirs, and is in one of these places.
fn PlainStudio.owns(self, who: Person, ticket: Int, places: [Place]) -> Bool {
  @pots[ticket - 1].owner == who and places.has(@pots[ticket - 1].place)
}

// Returns whether the call was accepted. A refusal has to be a deliberate one, and not a fault.
fn accepts(call: fn() fails calls.CallError) -> Bool {
  call() catch refusal {
    expect refusal.kind is :forbidden | :not_found | :invalid
    return false
  }

  true
}

fn PlainStudio.move(edit self, ticket: Int, to: Place, is_allowed: Bool, was_accepted: Bool) {
  expect was_accepted == is_allowed
  if is_allowed { @pots[ticket - 1].place = to }
}

fn PlainStudio.move_all(edit self, from: Place, to: Place) {
  for edit pot in @pots {
    if pot.place == from { pot.place = to }
  }
}

fn PlainStudio.take_step(edit self, step: Step) {
  is_loaded = @pots.any(pot => pot.place is :kiln)
  is_loading = @pots.any(pot => pot.place is :held)
  match step {
    // Someone who is disabled is signed out.
    :list(who, _)
        | :correct(who, _, _)
        | :remove(who, _)
        | :set_aside(who, _)
        | :put_back(who, _)
        | :collect(who, _) if who == @disabled => {}
    :list(who, sample) => {
      @pots.push(PlainPot { owner: who, details: details_of(sample) })
      expect @client(who).send(Server.pots.add(details_of(sample))) == @pots.size
    }
    :correct(who, ticket, sample) => {
      change = Edit.of(@pots[ticket - 1].details, details_of(sample))
      accepted = accepts(() => _ = @client(who).send(Server.pots.update(ticket, change)))
      was = copy @pots[ticket - 1]
      jumps_in = was.has_seen_a_load and not @fits(was.details) and @fits(details_of(sample))
      expect accepted == (@owns(who, ticket, [:queue, :aside]) and not jumps_in)
      if accepted { @pots[ticket - 1].details = details_of(sample) }
    }
    :remove(who, ticket) => {
      accepted = accepts(() => @client(who).send(Server.pots.remove(@seen(ticket))))
      @move(ticket, :removed, @owns(who, ticket, [:queue, :aside]), accepted)
    }
    :set_aside(who, ticket) => {
      accepted =
        accepts(() => @client(who).send(Server.shelf_list.set_aside(@seen(ticket), "Damp")))
      @move(ticket, :aside, who is :tess and @pots[ticket - 1].place is :queue | :held, accepted)
      if accepted { @pots[ticket - 1].reason = "Damp" }
    }
    :put_back(who, ticket) => {
      pot = copy @pots[ticket - 1]
      accepted = accepts(() => return_to_queue(@client(who), ticket, pot.reason))
      @move(
        ticket,
        :queue,
        who is :tess and pot.place is :aside and pot.owner != @disabled,
        accepted,
      )
    }
    :collect(who, ticket) => {
      accepted = accepts(() => @client(who).send(Server.pots.collect(ticket)))
      @move(ticket, :home, @owns(who, ticket, [:ready, :home]), accepted)
    }
    :measure(is_tall) => {
      measured = Kiln { ..@kiln, height: if is_tall { 60 } else { 30 } }
      expect accepts(() => set_kiln(@client(:tess), measured)) != is_loading
      if not is_loading { @kiln = measured }
    }
    :start => {
      tickets = @proposed()
      if tickets.is_empty() { return }
      accepted = accepts(() => start_next(@client(:tess)))
      for ticket in tickets {
        @move(ticket, :held, not is_loaded and not is_loading, accepted)
        if accepted { @pots[ticket - 1].firing = @firing_for(tickets) }
      }
    }
    :change_temperature(who, program) => if is_loading and who != @disabled {
      accepted = accepts(() => set_temperature(@client(who), program.temperature))
      suits_all =
        @pots.all(pot => pot.place is not :held or is_in_range(pot.details, program.temperature))
      expect accepted == (who is :tess and suits_all)
      for edit pot in @pots {
        if accepted and pot.place is :held { pot.firing = (pot.details.kind, program.temperature) }
      }
    }
    :stop => if is_loading {
      stop_held(@client(:tess))
      @move_all(:held, :queue)
    }
    :confirm => if is_loading {
      confirm_held(@client(:tess))
      @move_all(:held, :kiln)
      for edit pot in @pots { pot.has_seen_a_load = true }
    }
    :unload => if is_loaded {
      unload_kiln(@client(:tess))
      @move_all(:kiln, :ready)
    }
    :disable_bo => {
      @client(:tess).send(Server.people.set_disabled(id_of(@client(:tess), "bo"), true))
      @disabled = :bo
      for edit pot in @pots {
        if pot.owner is :bo and pot.place is :queue | :held {
          pot.place = :aside
          pot.reason = "Account disabled"
        }
      }
    }
    :enable_bo => {
      @client(:tess).send(Server.people.set_disabled(id_of(@client(:tess), "bo"), false))
      @disabled = none
      @clients[Int(Person.bo)] = signed_in("bo")
    }
    :crash => {
      kill()
      start([])
    }
  }
}

fn is_in_range(pot: Details, temperature: Int) -> Bool {
  (pot.lowest else pot.temperature) <= temperature <= (pot.highest else pot.temperature)
}

// Tries every temperature, and returns none if these pots can't be fired together.
fn PlainStudio.firing_for(self, tickets: [Int]) -> (Kind, Int)? {
  oldest = @pots[(try tickets.min()) - 1].details
  together = tickets.map(ticket => @pots[ticket - 1].details)
  var accepted = List<Int>()
  for temperature in 500..=1400 {
    if together.all(it => it.kind == oldest.kind and is_in_range(it, temperature)) {
      accepted.push(temperature)
    }
  }

  (oldest.kind, try accepted.min_by(it => (it - oldest.temperature).abs()))
}

fn firing_of(plan: Plan?) -> (Kind, Int)? { plan.map(it => (it.kind, Int(it.temperature))) }

// Returns the proposal's tickets. Which of the newer pots it takes is left to the planner.
fn PlainStudio.proposed(self) -> List<Int> {
  oldest = @pots.find_where(pot => pot.place is :queue and @fits(pot.details))
  plan = @client(:ann).send(Server.loads.proposal())
  shelves = plan?.shelves else []
  shown = shelves.flat_map(shelf => shelf.pots)
  expect shown.map(it => it.ticket - 1).min() == oldest
  expect shelves.sum(shelf => (shelf.pots.map(it => it.details.height).max() else 0) + 2)
    <= @kiln.height
  expect shelves.all(shelf => shelf.pots.sum(it => it.details.area) <= 400)
  for it in shown {
    expect @pots[it.ticket - 1].place is :queue and @pots[it.ticket - 1].details == it.details
  }

  expect firing_of(plan) == @firing_for(shown.map(it => it.ticket))
  shown.map(it => it.ticket)
}

table place_of(told: Whereabouts) -> Place {
  :set_aside(_)    => :aside
  :being_loaded(_) => :held
  :in_kiln(_, _)   => :kiln
  :ready(_)        => :ready
  :collected(_)    => :home
  else             => :queue
}

// The tickets of the pots that `is_wanted`, oldest first.
fn PlainStudio.tickets(self, is_wanted: fn(PlainPot) -> Bool) -> List<Int> {
  var found = List<Int>()
  for index, pot in @pots {
    if is_wanted(pot) { found.push(index + 1) }
  }

  found
}

fn PlainStudio.compare(self) {
  next = @proposed()
  for who in Person.all {
    if who == @disabled { continue }
    own = @client(who).send(Server.pots.mine())
    expect own.map(it => it.ticket)
      == @tickets(pot => pot.owner == who and pot.place is not :removed)
    for it in own {
      pot = @pots[it.ticket - 1]
      expect it.details == pot.details and place_of(it.place) == pot.place
      if it.place is :set_aside(reason) { expect reason == pot.reason }
      fired_at = if pot.place is :queue | :aside {
        none
      } else {
        pot.firing.map(firing => firing.1)
      }

      expect it.load_temperature.map(degrees => Int(degrees)) == fired_at
      expect it.may_change == (pot.place is :queue | :aside)
      expect (it.place == :due(1)) == next.has(it.ticket)
    }
  }

  listed = @client(:ann).send(Server.shelf_list.everything())
  expect listed.map(it => it.ticket)
    == @tickets(pot => pot.place is :queue | :aside | :held and pot.owner != @disabled)
  expect listed.all(
    it => it.maker == @pots[it.ticket - 1].owner.name
      and (it.place == :due(1)) == next.has(it.ticket)
  )

  @compare_load(@client(:ann).send(Server.loads.upcoming()).held?.plan, :held)
  @compare_load(@client(:ann).send(Server.firings.in_kiln())?.plan, :kiln)
}

fn PlainStudio.compare_load(self, plan: Plan?, place: Place) {
  expect tickets_in(plan) == @tickets(pot => pot.place == place)
  expect @pots.all(pot => pot.place != place or pot.firing == firing_of(plan))
}

fn tickets_in(plan: Plan?) -> List<Int> {
  (plan?.shelves else []).flat_map(shelf => shelf.pots.map(it => it.ticket)).sorted()
}

// So that the drawn steps meet pots at every stage. Pots 1 and 3 are ready, 2 is in the kiln, and 5
// is set aside. It's too late to make 4 fit.
const opening: List<Step> = [
  :list(:ann, :vase), :list(:bo, :cup), :list(:bo, :plate), :list(:tess, :urn), :start, :confirm,
  :unload, :list(:ann, :plate), :list(:bo, :vase), :start, :confirm, :set_aside(:tess, 5),
  :correct(:tess, 4, :cup),
]

test "the server agrees with a plain list of pots" (
  starts_loading: Bool,
  program: Program?,
  steps: Steps,
) with scenarios {
  set_time_limit(3m)
  play(() => {
    var studio = PlainStudio { clients: [joined("ann"), joined("bo"), technician_with_kiln()] }
    for step in opening { studio.take_step(step) }
    expect studio.pots.map(pot => pot.place) == [:ready, :kiln, :ready, :queue, :aside, :queue]

    // Few draws would get as far as loading by themselves.
    if starts_loading {
      for step in [Step.unload, :put_back(:tess, 5), :start] { studio.take_step(step) }

      // Without the plate, which accepts only 1220 °C, the vase can have another temperature.
      if program is some(chosen) {
        for step in [Step.set_aside(:tess, 5), :change_temperature(:tess, chosen)] {
          studio.take_step(step)
          studio.compare()
        }
      }
    }

    for step in steps {
      studio.take_step(step)
      studio.compare()
    }
  })
}
