// Draws why people move: each cause, and then the groups that it passes through.
import icons { Icon }
import ../rules/causes { Chain }
import ../rules/wording
import ../state
import ./first_few { FirstFew }

const chains_at_first = 25

// In a long reporting line, each manager above someone can be a cause, and drawing all those is
// slow.
pub view Chains(chains: List<Chain>) {
  <FirstFew items={chains} at_first={chains_at_first}>
    view shown(first) {
      for at, chain in first key at {
        <ol class="chain" aria-label="Chain of causes">
          <li class="cause">{wording.cause_text(chain.cause, state.current)}</li>
          for step in chain.steps key step.group {
            <li>
              <Icon name={icons.arrow_right}/>
              <span class="step" class.gain={step.is_arrival} class.loss={not step.is_arrival}>
                if step.is_arrival { "joins " } else { "leaves " }
                <b>{state.current.group_name(step.group)}</b>
              </span>
            </li>
          }
        </ol>
      }
    }
    view more(rest) { "Show {rest.size.with_noun("more cause", "more causes")}" }
  </FirstFew>
}
