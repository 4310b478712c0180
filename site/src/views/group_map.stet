// The groups and their dependencies, lit up wherever the staged changes move someone.
import extra/zoomable { Zoomable }
import ../map/layout { Layout, Link, Node }
import ../rules/groups { GroupId }
import ../screen
import ../state
import ./delta { Delta }

live drawing = layout.lay_out(state.current.proposed, state.current.deleted_groups())

pub view GroupMap() {
  var pointed: GroupId? = none

  // A group that's undone while it's under the pointer never hears the pointer leave.
  live lit = if @pointed is some(group) and state.movements.has(group) {
    @drawing.lineage(group)
  } else {
    Set<GroupId>()
  }

  <figure>
    <div class="scroller" style.--width="{@drawing.width}" style.--height="{@drawing.height}">
      <Zoomable class="frame" label="Map of groups" most={4.0}>
        <div
          class="map"
          class.has-moves={state.totals.people > 0}
          class.is-tracing={not @lit.is_empty()}
        >
          <svg viewBox="0 0 {@drawing.width} {@drawing.height}" aria-hidden="true">
            for at, link in @drawing.links key at {
              <path
                class="link"
                class.is-absence={link.is_negated}
                class.is-lit={@lit.has(link.from) and @lit.has(link.to)}
                class.is-carrying={is_carrying(link)}
                d={link.path()}
              />
            }
          </svg>
          for node in @drawing.nodes {
            <GroupNode
              node={node}
              is_lit={@lit.has(node.group)}
              on.point={@pointed = if value { node.group } else { none }}
            />
          }
        </div>
      </Zoomable>
    </div>
    <figcaption>
      <span><i class="key"></i>"Asks for members of"</span>
      <span><i class="key is-absence"></i>"Asks for absence from"</span>
      if state.totals.people > 0 {
        <span><i class="key is-carrying"></i>"Carries the change"</span>
      }
      <span class="end wide-only">"Groups are evaluated from left to right."</span>
    </figcaption>
  </figure>
}

// It's a key that picks a group out and not the focus, which also comes back when a mouse closes
// the group's sheet.
view GroupNode(node: Node, is_lit: Bool, on.point: Bool) {
  moved = state.movements.get(node.group) else return
  name = state.current.group_name(node.group)

  <button
    class="plain node"
    class.is-lit={is_lit}
    class.has-arrivals={not moved.arrivals.is_empty()}
    class.has-departures={not moved.departures.is_empty()}
    class.is-emptied={moved.is_emptying()}
    class.is-deleted={not state.company.groups.has(node.group)}
    style.--x="{node.corner.x}"
    style.--y="{node.corner.y}"
    style.--column="{node.column}"
    on.click={screen.inspect(:group(node.group))}
    on.pointerenter={on.point(true)}
    on.pointerleave={on.point(false)}
    on.keyup={on.point(true)}
    on.blur={on.point(false)}
  >
    <strong>{name}</strong>
    <small>
      if moved.has_moves() {
        <span>"{moved.before.size.with_commas()} → {moved.after.size.with_commas()}"</span>
        <Delta arrivals={moved.arrivals.size} departures={moved.departures.size}/>
      } else {
        {moved.after.size.with_noun("member", "members")}
      }
    </small>
  </button>
}

fn is_carrying(link: Link) -> Bool {
  from = state.movements.get(link.from) else return false
  to = state.movements.get(link.to) else return false
  from.carries_to(to, link.is_negated)
}
