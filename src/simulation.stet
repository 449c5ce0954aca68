// Runs a scenario on a node for each station, joined by the simulated network.
import ./entries { Amendment, Change }
import ./history { Interval }
import ./ledger { Ledger }
import ./network { Faults, Network }
import ./node { Disk, Node, Reaction, Recovery }
import ./ore { Ore }
import ./records { Movement, Record, Station, TicketName, Time }
import ./replay { Replay }
import ./scenario { Action, Scenario, Step }
import ./yard { Yard }

pub data Settings { seed: Int, faults: Faults, checkpoint_interval: Interval }

pub type Happening =
  | weighed(Record, cargo: Ore)  // The cargo is the station's estimate at the time.
  | amended(Amendment)
  | put_on_paper(Action)
  | replayed(Replay)
  | disconnected
  | reconnected
  | crashed
  | restarted(Recovery)
  | shown(Yard?)  // A station that's down has nothing to show.

pub data Event { time: Time, station: Station, happening: Happening }

// Gets each event as it happens. Events mustn't be queued, since one can hold a revision of every
// shipment, and a restart can have one of those for each step that waited on paper.
pub port Observer {
  observe(event: Event)
}

// Trucks keep coming while a node is down. Its weighings and amendments wait on paper, and those
// steps are taken when it restarts.
type Site = up(Node) | down(Disk, paper: List<Step>)

pub type Simulation {
  now: Time = 0,
  steps: List<Step>,  // These are still to come, with the next one last.
  sites: List<Site>,
  pub readonly network: Network,
  poll_period: Time,
  next_poll: Time? = none,
}

pub fn Simulation.new(scenario: Scenario, settings: Settings) -> Simulation {
  station_count = scenario.mine.stations.size
  var steps = scenario.steps.sorted_by(step => step.time)

  // Every station comes back when the scenario ends, so that they can all catch up.
  end = steps.last()?.time else 0
  for station in 0..station_count {
    steps.push(Step { time: end, station, action: :control(:reconnect) })
    steps.push(Step { time: end, station, action: :control(:restart) })
  }

  steps.reverse()
  Simulation {
    steps,
    sites: List.filled_by(
      station_count,
      station => Site.up(Node(station, station_count, settings.checkpoint_interval)),
    ),
    network: Network(settings.faults, settings.seed),
    // Nodes poll once a minute, unless an answer can take longer than that.
    poll_period: max(60, 2 * Int(settings.faults.max_delay)),
  }
}

// Runs until the scenario is over and every node has every weighing and amendment.
pub fn Simulation.run(edit self) {
  loop {
    step_due = @steps.last()?.time
    message_due = @network.next_due()
    @now = [message_due, step_due, @next_poll].filter_map(due => due).min() else return
    if @next_poll is none { @next_poll = @now + @poll_period }

    if message_due == @now {
      @deliver()
    } else if step_due == @now {
      step = @steps.pop() else never
      @take_step(step)
    } else {
      @poll()
    }
  }
}

// Returns none while the station is down.
pub fn Simulation.node(self, station: Station) -> read Node? {
  if @sites[station] is :up(node) { node } else { none }
}

pub fn Simulation.ledger(self, station: Station) -> read Ledger? { @node(station)?.ledger }

fn Simulation.is_down(self, station: Station) -> Bool { @sites[station] is :down(_, _) }

// A step that would change nothing, such as crashing a node that's down, is passed over.
fn Simulation.take_step(edit self, step: Step) {
  station = step.station
  match step.action {
    :weigh(_, _) | :amend(_, _) if @is_down(station) => @put_on_paper(step)
    :weigh(weighed_at, movement) => @weigh(station, weighed_at, movement)
    :amend(ticket, change) => @amend(station, step.time, ticket, change)
    :control(:disconnect) => if @network.reaches(station) {
      @network.disconnect(station)
      @note(station, :disconnected)
    }
    :control(:reconnect) => if not @network.reaches(station) {
      @network.reconnect(station)
      @note(station, :reconnected)
    }
    :control(:crash) => if not @is_down(station) { @crash(station) }
    :control(:restart) => if @is_down(station) { @restart(station) }
    :control(:show) => @note(station, :shown(@ledger(station)?.yard))
  }
}

fn Simulation.put_on_paper(edit self, step: Step) {
  :down(_, paper) = edit @sites[step.station] else panic("only a node that's down has paper")
  paper.push(step)
  @note(step.station, :put_on_paper(step.action))
}

fn Simulation.weigh(edit self, station: Station, weighed_at: Time, movement: Movement) {
  :up(node) = edit @sites[station] else panic("only a node that's up can weigh")
  (record, reaction) = node.weigh(weighed_at, movement)
  cargo = node.ledger.history.cargo_of(record)
    else panic("a node has its own weighings before any amendment to them")
  @note(station, :weighed(record, cargo))
  @react(station, reaction)
}

fn Simulation.amend(edit self, station: Station, time: Time, ticket: TicketName, change: Change) {
  :up(node) = edit @sites[station] else panic("only a node that's up can amend")
  (amendment, reaction) = node.amend(time, ticket, change)
  @note(station, :amended(amendment))
  @react(station, reaction)
}

// A node can't be moved out of a site that's in the list, and copying it would copy its whole
// history. So this and `restart` take the site out, and put the new one in its place.
fn Simulation.crash(edit self, station: Station) {
  :up(node) = @sites.remove(station) else panic("only a node that's up can crash")
  @sites.insert(station, :down(node.crash(), []))
  @note(station, :crashed)
}

fn Simulation.restart(edit self, station: Station) {
  :down(disk, paper) = @sites.remove(station) else panic("only a node that's down can restart")
  (node, recovery) = disk.restart()
  @sites.insert(station, :up(node))
  @note(station, :restarted(recovery))
  for step in paper { @take_step(step) }
}

// A node that's down never hears the message.
fn Simulation.deliver(edit self) {
  message = @network.deliver() else return
  if edit @sites[message.to] is :up(node) {
    reaction = node.receive(message)
    @react(message.to, reaction)
  }
}

// Nodes that have the same entries have nothing to tell each other. So once all that are in touch
// do, polling pauses until something else happens, and quiet hours cost nothing to simulate.
fn Simulation.poll(edit self) {
  if @are_caught_up() {
    @next_poll = none
    return
  }

  @next_poll = @now + @poll_period
  for edit site in @sites {
    if edit site is :up(node) and node.poll() is some(request) { @network.send(@now, request) }
  }
}

fn Simulation.are_caught_up(self) -> Bool {
  var seen = Set<List<Size>>()
  for station, site in @sites {
    if site is :up(node) and @network.reaches(station) { seen.add(node.counts()) }
  }

  seen.size <= 1
}

fn Simulation.react(edit self, station: Station, take reaction: Reaction) {
  Reaction { messages, replay } = take reaction
  for message in take messages { @network.send(@now, message) }
  if take replay is some(done) { @note(station, :replayed(done)) }
}

fn Simulation.note(self, station: Station, take happening: Happening) {
  Observer.observe(Event { time: @now, station, happening })
}
