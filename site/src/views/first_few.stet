// Draws just the start of a list that would be slow to draw, and a button that brings the rest.
// `shown` draws the items that show, and `more` labels the button from those that don't.
pub view FirstFew<T>(items: [T], at_first: Size, shown: view([T]), more: view([T])) {
  var shows_all = false
  live count = if @shows_all { items.size } else { min(items.size, at_first) }

  shown(items[..@count])
  if @count < items.size {
    <button class="link rest" on.click={@shows_all = true}>more(items[@count..])</button>
  }
}
