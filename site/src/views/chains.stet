// Draws why people move: each cause, and then the groups that it passes through.
import icons { Icon }
import ../rules/causes { Chain }
import ../rules/wording
import ../state

pub view Chains(chains: List<Chain>) {
  for at, chain in chains key at {
    <ol class="chain" aria-label="Chain of causes">
      <li class="cause">{wording.cause_text(chain.cause, state.current)}</li>
      for step in chain.steps key step.group {
        <li>
          <Icon name={icons.arrow_right}/>
          <span class="step" class.gain={step.is_arrival} class.loss={not step.is_arrival}>
            if step.is_arrival { "joins " } else { "leaves " }
            <b>{state.current.group_name(step.group)}</b>
          </span>
        </li>
      }
    </ol>
  }
}
