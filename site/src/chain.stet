// A recommended or recorded chain, laid out so that it can be printed and followed at the old
// machine.
import icons { Icon }
import ../../src/doubts { Today }
import ../../src/report { Report, Step }
import ./chain_warnings { Losses, Warnings }
import ./printing
import ./step_cards { StepCards }
import ./trails { Trails }

// A folded chain has just its route, its warnings and, if it's on offer, its losses on the screen,
// but is printed in full. A run's chain comes with what's known `today`.
pub view Chain(
  chain: Report,
  must_keep: List<Text>,
  today: read Today? = none,
  is_folded: Bool = false,
) {
  <div class="stack roomy" class.folded={is_folded}>
    <Route steps={chain.steps}/>
    <Warnings chain={chain} is_recorded={today is not none}/>
    if is_folded and today is none { <Losses trails={chain.trails}/> }
    if is_folded and not printing.is_wanted { return }
    <Trails chain={chain} must_keep={must_keep} today={today}/>
    <StepCards chain={chain} today={today}/>
  </div>
}

view Route(steps: List<Step>) {
  <div class="route">
    for i, step in steps key step.version.id {
      if i == 0 { <Stop name={step.from}/> }
      <span class="leg">{step.program}</span>
      <Stop name={step.to}/>
    }
  </div>
}

view Stop(name: Str) {
  <span class="stop"><Icon name={icons.file_text}/>{name}</span>
}
