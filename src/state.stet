// The stored data, and the rules that every change to it has to pass.
import server/saved_state { Tx }
import server/store
import ./paths { SitePath }

// The place of an event in the order of all arrivals and starts. "After" is judged by this and not
// by the clock, which gives two events the same time, and can be set back.
pub type Tick = Int

pub data RebuildRequest { path: SitePath, arrived: Tick, arrived_at: Moment }

pub type State {
  pub last_tick: Tick = 0,
  // By application and id.
  pub requests: store.Table<(Text, Text), RebuildRequest, store.OnDisk> = store.Table(),
}

pub State is store.Tables

pub const database = saved_state.Database<State>.new()

pub fn State.next_tick(edit self) -> Tick {
  @last_tick += 1
  @last_tick
}

pub State is saved_state.Stored {
  // If a rule is broken, nothing is saved. state.tests breaks each one on purpose.
  fn rules(before: State, after: State, edit tx: Tx) {
    // A new table won't compile until it's listed here.
    State { last_tick, requests } = after

    tx.guard_rule("ticks never go back", before.last_tick <= last_tick)

    arrive_in_order = requests.all_changes(before.requests, (_, was, now) => {
      was is none and now is some(request) and before.last_tick < request.arrived <= last_tick
    })

    tx.guard_rule("a request gets a new tick, and then never changes", arrive_in_order)
  }
}
