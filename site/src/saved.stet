// What the browser remembers between visits.
import json { Json }
import storage
import ./rules/street { Route }

// `best` has the most keys that have been delivered, by the name of the route.
data Saved { is_muted: Bool = false, best: Map<Text, Int> = Map(), best_purse: Int? = none }
Saved is Json

fn Saved.keep_best(edit self, route: Route, working: Int) {
  @best[route.name] = max(working, @best.get(route.name) else 0)
}

fn Saved.keep_best_purse(edit self, purse: Int) { @best_purse = max(purse, @best_purse else 0) }

live saved = storage.slot("piano-on-skateboards", Saved {})

pub live is_muted = @saved.value.is_muted
pub live best_purse = @saved.value.best_purse

pub fn toggle_sound() { @saved.change(it => it.is_muted = not it.is_muted) }

pub fn best_on(route: Route) -> Int? { @saved.value.best.get(route.name) }

pub fn record(route: Route, working: Int) { @saved.change(it => it.keep_best(route, working)) }

pub fn record_purse(purse: Int) { @saved.change(it => it.keep_best_purse(purse)) }
