// "Find a loop", which runs the search from the watched spot and chooses what it finds.
import worker
import widgets/toasts

import ./navigation
import ./probe
import ./rules/search
import ./rules/spot { Spot }
import ./test_switch

pub live can_find_loop = probe.verdict.is_worth_a_search()

pub action find_loop() {
  skip if running

  (start, test) = (probe.spot, test_switch.test)
  (is_from_chosen, choices_before) = (probe.spot == probe.chosen, probe.choices)
  found = await worker.run(() => search.find_loop(start, test)) else search.find_loop(start, test)

  // A late answer mustn't replace a newer choice.
  if probe.choices != choices_before { return }
  if found is some(release) {
    // The chosen spot may have narrowed meanwhile.
    span = if is_from_chosen { probe.chosen.span } else { start.span }
    probe.choose_and_restart(Spot { release, span })
    navigation.bring_into_view(release)
  } else {
    wanted = if test == :long { "lasting loop" } else { "loop" }
    toasts.show("No {wanted} closes near here. Try deeper inside an island.")
  }
}
