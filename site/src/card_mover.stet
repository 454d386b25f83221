// Moves a district's card from one zone to another, by dragging, by the keys, or by tapping its
// handle and then a zone. A zone is known by its group and never by its position, and no zone makes
// room for a held card, so what's under the pointer stays there. Stet's sortable board can't be
// used, since it goes by position, makes room, and drops a card in the nearest list.
import browser
import icons { Icon }
import extra/sortable/dragging
import widgets/toasts
import ./zones { Card, has_card, Zone }

fn zone_id(zone: Zone) -> HtmlName { "zone-{zone.group_id() else ""}" }

fn handle_id(card: Card) -> HtmlName { "move-{card.district.id}-{card.group_id else ""}" }

pub data Move { district_id: Text, from: Text?, to: Text? }

pub helper mover(zones: List<Zone>, is_open: Bool, on.move: Move) {
  pub var held: Card? = none

  // Where a drop would put the held card. It's none while the pointer is outside every zone.
  pub var chosen: Zone? = none

  // What a screen reader is told.
  pub var news = ""

  live drag = dragging.drag<Card>(
    on.lift: lift_by_pointer(value),
    on.follow: aim(),
    on.drop: drop_in(zone_at_pointer()),
    on.cancel: put_back(),
  )

  pub live is_dragging = @drag.is_lifted
  pub live pointer = @drag.pointer

  pub fn press(card: Card, handle: EventHandle, on_handle: Bool) {
    @drag.begin(card, handle, on_handle: on_handle)
  }

  fn lift_by_pointer(card: Card) {
    @held = card
    @news = "Picked up {card.district.name}."
    aim()
  }

  pub fn lift_by_handle(card: Card) {
    @held = card
    @chosen = zones.first_where(zone => zone.group_id() == card.group_id)
    @news = "Picked up {card.district.name}. The left and right arrows move it, Space drops it, and Escape cancels."
    Window.focus(handle_id(card))  // Safari doesn't focus a button that's clicked.
  }

  fn zone_at_pointer() -> Zone? {
    found = try document.element_from_point(@pointer.x, @pointer.y)?.closest(".zone")
    zones.first_where(zone => zone_id(zone) == found.id)
  }

  fn aim() { @chosen = zone_at_pointer() }

  fn position(group_id: Text?) -> Size? { zones.find_where(zone => zone.group_id() == group_id) }

  pub fn step(by: Int) {
    card = @held else return
    at = position(@chosen?.group_id()) else position(card.group_id) else return
    zone = zones.get(at + by) else return
    @chosen = zone
    @news = "{card.district.name} is over {zone.name()}."
    Window.scroll_into_view(zone_id(zone))
  }

  pub fn drop_in(place: Zone?) {
    card = @held else return
    zone = place else return put_back()
    if position(zone.group_id()) is none { return refuse("{zone.name()} has been removed") }
    put_back()
    @news = "Dropped {card.district.name} in {zone.name()}."
    on.move(Move { district_id: card.district.id, from: card.group_id, to: zone.group_id() })
  }

  pub fn put_back() {
    card = @held else return
    @drag.stop()
    @held = none
    @chosen = none
    @news = "Canceled. {card.district.name} wasn't moved."
  }

  fn refuse(reason: Str) {
    card = @held else return
    put_back()
    toasts.show("{card.district.name} wasn't moved, since {reason}.", kind: :warning, duration: 15s)
  }

  // Which zones and cards there are, without their figures.
  live arrangement = zones.map(zone => {
    cards = zone.cards.map(card => (Text(card.district.id), Text(card.district.name)))
    (zone.group_id(), zone.name(), cards)
  })

  // A colleague's change can take the held card away, or slide another zone under the pointer.
  task watch_board {
    run while @held is not none
    restart on @arrangement, is_open

    card = @held else return
    aimed_at = @chosen.map(zone_id)
    await next_draw()
    is_gone = not is_open or not has_card(zones, card.district.id, card.group_id)
    has_slid = @is_dragging and zone_at_pointer().map(zone_id) != aimed_at
    if is_gone or has_slid { refuse("the groups changed while you held it") }
  }

  // The page can scroll under a pointer that's still, so this aims at every frame.
  task follow {
    run while @is_dragging

    board = document.query_selector(".board")?.as<HTMLElement>() else return
    @drag.capture_in(board)
    var last_frame = await Window.next_frame()
    loop {
      now = await Window.next_frame()
      @drag.scroll_near_edges(board, now - last_frame)
      last_frame = now
      aim()
    }
  }

  task cancel_by_escape {
    run while @held is not none

    await Window.wait_for_key("Escape")
    put_back()
  }

  task cancel_by_press_outside {
    run while @held is not none

    await Window.wait_for_press_outside(".zone")
    put_back()
  }
}

// A zone that cards can be dropped in. It takes the focus when the card that had it leaves.
pub view DropZone(moving: mover, zone: Zone, children: view()) {
  // allow(a11y): the keys choose a zone from the card's handle.
  <div
    id={zone_id(zone)}
    class="zone"
    class.ungrouped={zone.group is none}
    class.chosen={moving.chosen is some(it) and it.group_id() == zone.group_id()}
    tabindex="-1"
    on.click={moving.drop_in(copy zone)}
    on.touchmove={if moving.is_dragging { event.prevent_default() }}
  >
    children()
  </div>
}

pub view MovableCard(moving: mover, card: Card, children: view()) {
  live is_held = moving.held is some(held) and held.is_same(card)

  <li
    class="movable"
    class.held={@is_held}
    on.pointerdown={moving.press(card, event.handle, false)}
  >
    <button
      type="button"
      id={handle_id(card)}
      class="ghost icon small handle"
      aria-label="Move {card.district.name}"
      aria-pressed={@is_held}
      on.pointerdown={moving.press(card, event.handle, true)}
      on.click={
        // While a card is held, a tap on any handle is a tap on its zone.
        if moving.held is not none and event.click_count > 0 { return }
        event.stop_propagation()
        if @is_held { moving.drop_in(moving.chosen) } else { moving.lift_by_handle(card) }
      }
      on.keydown={
        if not @is_held { return }
        if event.key == "Tab" { moving.put_back() }
        if event.key is "ArrowLeft" | "ArrowRight" {
          event.prevent_default()
          moving.step(if event.key == "ArrowLeft" { -1 } else { 1 })
        }
      }
    >
      <Icon name={icons.grip_vertical}/>
    </button>
    children()
  </li>
}

// The card that follows the pointer, and the news for a screen reader.
pub view HeldCard(moving: mover) {
  if moving.is_dragging and moving.held is some(card) {
    <div
      class="movable dragged"
      aria-hidden="true"
      style.left="{moving.pointer.x}px"
      style.top="{moving.pointer.y}px"
    >
      <Icon name={icons.grip_vertical}/><strong>{card.district.name}</strong>
    </div>
  }
  <p class="sr-only" role="status">{moving.news}</p>
}
