// Moves a district's card from one box to another, by dragging, by the keys, or by tapping its
// handle and then a box. A box is known by its group and never by its position, and no box makes
// room for a held card, so what's under the pointer stays there.
import browser
import icons { Icon }
import extra/sortable/dragging
import widgets/toasts

// A box on the board. "On their own" has no group.
pub data Zone { group_id: Text?, name: Text }

pub fn Zone.element_id(self) -> HtmlName { "zone-{@group_id else ""}" }

// A district's card, and the group whose box it's in.
pub data Movable { district_id: Text, name: Text, group_id: Text? }

fn Movable.handle_id(self) -> HtmlName { "move-{@district_id}-{@group_id else ""}" }

fn Movable.is_same(self, other: Movable) -> Bool {
  @district_id == other.district_id and @group_id == other.group_id
}

pub data Move { district_id: Text, from: Text?, to: Text? }

// `cards` has every card that can be moved.
pub helper mover(zones: List<Zone>, cards: List<Movable>, on.move: Move) {
  pub var held: Movable? = none

  // Where a drop would put the held card. It's none while the pointer is outside every box.
  pub var chosen: Zone? = none

  // What a screen reader is told.
  pub var news = ""

  live drag = dragging.drag<Movable>(
    on.lift: lift_by_pointer(value),
    on.follow: aim(),
    on.drop: drop_in(zone_at_pointer()),
    on.cancel: put_back(),
  )

  pub live is_dragging = @drag.is_lifted
  pub live pointer = @drag.pointer

  pub fn press(card: Movable, handle: EventHandle, on_handle: Bool) {
    @drag.begin(card, handle, on_handle: on_handle)
  }

  fn lift_by_pointer(card: Movable) {
    @held = card
    @news = "Picked up {card.name}."
    aim()
  }

  pub fn lift_by_handle(card: Movable) {
    @held = card
    @chosen = zones.first_where(zone => zone.group_id == card.group_id)
    @news = "Picked up {card.name}. The left and right arrows move it, Space drops it, and Escape cancels."
    Window.focus(card.handle_id())  // Safari doesn't focus a button that's clicked.
  }

  fn zone_at_pointer() -> Zone? {
    found = try document.element_from_point(@pointer.x, @pointer.y)?.closest(".zone")
    zones.first_where(zone => zone.element_id() == found.id)
  }

  fn aim() { @chosen = zone_at_pointer() }

  fn position(group_id: Text?) -> Size? { zones.find_where(zone => zone.group_id == group_id) }

  pub fn step(by: Int) {
    card = @held else return
    at = position(@chosen?.group_id) else position(card.group_id) else return
    zone = zones.get(at + by) else return
    @chosen = zone
    @news = "{card.name} is over {zone.name}."
    Window.scroll_into_view(zone.element_id())
  }

  pub fn drop_in(place: Zone?) {
    card = @held else return
    zone = place else return put_back()
    if position(zone.group_id) is none { return refuse("{zone.name} has been removed") }
    put_back()
    @news = "Dropped {card.name} in {zone.name}."
    on.move(Move { district_id: card.district_id, from: card.group_id, to: zone.group_id })
  }

  pub fn put_back() {
    card = @held else return
    @drag.stop()
    @held = none
    @chosen = none
    @news = "Canceled. {card.name} wasn't moved."
  }

  fn refuse(reason: Str) {
    card = @held else return
    put_back()
    toasts.show("{card.name} wasn't moved, since {reason}.", kind: :warning, duration: 15s)
  }

  // A colleague's change can take the held card away, or slide another box under the pointer.
  task watch_board {
    run while @held is not none
    restart on zones, cards

    card = @held else return
    aimed_at = @chosen?.element_id()
    await next_draw()
    is_gone = not cards.any(it => it.is_same(card))
    if is_gone or (@is_dragging and zone_at_pointer()?.element_id() != aimed_at) {
      refuse("the groups changed while you held it")
    }
  }

  // The page can scroll under a pointer that's still, so this aims at every frame.
  task follow {
    run while @is_dragging

    board = document.query_selector(".board")?.as<HTMLElement>() else return
    @drag.capture_in(board)
    var last_frame = await Window.next_frame()
    loop {
      now = await Window.next_frame()
      @drag.scroll_near_edges(board, now - last_frame)
      last_frame = now
      aim()
    }
  }

  task cancel_by_escape {
    run while @held is not none

    await Window.wait_for_key("Escape")
    put_back()
  }

  task cancel_by_press_outside {
    run while @held is not none

    await Window.wait_for_press_outside(".zone")
    put_back()
  }
}

// A box that cards can be dropped in. It takes the focus when the card that had it leaves.
pub view DropZone(moving: mover, zone: Zone, children: view()) {
  // allow(a11y): the keys choose a box from the card's handle.
  <div
    id={zone.element_id()}
    class="zone"
    class.ungrouped={zone.group_id is none}
    class.chosen={moving.chosen is some(it) and it.group_id == zone.group_id}
    tabindex="-1"
    on.click={moving.drop_in(zone)}
    on.touchmove={if moving.is_dragging { event.prevent_default() }}
  >
    children()
  </div>
}

pub view MovableCard(moving: mover, card: Movable, children: view()) {
  live is_held = moving.held is some(held) and held.is_same(card)

  <li
    class="movable"
    class.held={@is_held}
    on.pointerdown={moving.press(card, event.handle, false)}
  >
    <button
      type="button"
      id={card.handle_id()}
      class="ghost icon small handle"
      aria-label="Move {card.name}"
      aria-pressed={@is_held}
      on.pointerdown={moving.press(card, event.handle, true)}
      on.click={
        // While a card is held, a tap on any handle is a tap on its box.
        if moving.held is not none and event.click_count > 0 { return }
        event.stop_propagation()
        if @is_held { moving.drop_in(moving.chosen) } else { moving.lift_by_handle(card) }
      }
      on.keydown={
        if not @is_held { return }
        if event.key == "Tab" { moving.put_back() }
        if event.key is "ArrowLeft" | "ArrowRight" {
          event.prevent_default()
          moving.step(if event.key == "ArrowLeft" { -1 } else { 1 })
        }
      }
    >
      <Icon name={icons.grip_vertical}/>
    </button>
    children()
  </li>
}

// The card that follows the pointer, and the news for a screen reader.
pub view HeldCard(moving: mover) {
  if moving.is_dragging and moving.held is some(card) {
    <div
      class="movable dragged"
      aria-hidden="true"
      style.left="{moving.pointer.x}px"
      style.top="{moving.pointer.y}px"
    >
      <Icon name={icons.grip_vertical}/><strong>{card.name}</strong>
    </div>
  }
  <p class="sr-only" role="status">{moving.news}</p>
}
