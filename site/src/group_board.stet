// A board with a column for each storm group, and a card for each district in each of its groups.
import calls { Seen }
import icons { Icon }
import widgets/dialog
import widgets/menus
import ../../share/grouping { regrouped }
import ../../src/groups { Board, Card, ListedGroup }
import ../../src/order_sheet { Order }
import ./card_mover { DropZone, HeldCard, Movable, MovableCard, Zone }
import ./figures { dollars }
import ./layout { IconButton }
import ./name_forms { RenameDialog }

// A district's card in one column. `others` names the rest of its groups.
data Seat { card: Card, group_id: Text?, others: Text }

fn Seat.movable(self) -> Movable {
  Movable { district_id: @card.district_id, name: @card.name, group_id: @group_id }
}

// A change shows while it's being saved, and goes back if it's refused.
fn as_shown(year: Int, take card: Card) -> Card {
  for call in Server.groups.regroup.pending {
    if call.args.year == year and call.args.district_id == card.district_id {
      card.group_ids = regrouped(card.group_ids, call.args.from, call.args.to)
    }
  }

  card
}

// The seats in each column. The first has the districts that are in no group.
fn seats(groups: [ListedGroup], cards: [Card]) -> List<List<Seat>> {
  var lists = List.filled(groups.size + 1, List<Seat>())
  for card in cards {
    own = List.filled_by(groups.size, at => at).filter(at => card.group_ids.has(groups[at].id))
    if own.is_empty() { lists[0].push(Seat { card, group_id: none, others: "" }) }
    for at in own {
      others = own.filter(other => other != at).map(other => groups[other].name).join(", ")
      lists[at + 1].push(Seat { card, group_id: groups[at].id, others })
    }
  }

  lists
}

fn menu_id(district_id: Str, group_id: Text?) -> HtmlName {
  "groups-{district_id}-{group_id else ""}"
}

pub view GroupBoard(year: Int, saved: Board, order: Order, is_open: Bool) {
  live zones = [Zone { group_id: none, name: "On their own" }]
    + saved.groups.map(group => Zone { group_id: group.id, name: group.name })
  live lists = seats(saved.groups, saved.cards.map(card => as_shown(year, card)))
  live movable: List<Movable> = if is_open {
    @lists.flat_map(list => list.map(seat => seat.movable()))
  } else {
    []
  }

  live moving =
    card_mover.mover(@zones, @movable, on.move: drop(value.district_id, value.from, value.to))

  fn drop(district_id: Text, from: Text?, to: Text?) {
    if from == to { return }
    Server.groups.regroup(year, district_id, from, to)

    // It's drawn as a new card, so the focus wouldn't follow it.
    has_landed = to is not none or @lists[0].any(seat => seat.card.district_id == district_id)
    if has_landed { Window.focus(menu_id(district_id, to)) }
  }

  <div class="board" class.awaiting-tap={@moving.held is not none and not @moving.is_dragging}>
    for at, zone in @zones key zone.group_id else "" {
      group: read ListedGroup? = saved.groups.first_where(it => it.id == zone.group_id)
      <DropZone moving={@moving} zone={zone}>
        if group is some(found) {
          <GroupHeader
            year={year}
            group={found}
            added_cost={dollars(saved.added_costs[at - 1], order)}
            cards={@lists[at].map(seat => seat.card)}
            is_open={is_open}
          />
        } else {
          <header><hgroup><h2>"On their own"</h2><p>"Each is a group of one"</p></hgroup></header>
        }
        if is_open {
          <ul class="cards" aria-label={zone.name}>
            for seat in @lists[at] key seat.card.district_id {
              <MovableCard moving={@moving} card={seat.movable()}>
                <DistrictCard year={year} seat={seat} choices={saved.groups}/>
              </MovableCard>
            }
          </ul>
        } else {
          <ul class="list">
            for seat in @lists[at] key seat.card.district_id {
              <li><DistrictLabel seat={seat}/></li>
            }
          </ul>
        }
      </DropZone>
    }
    <HeldCard moving={@moving}/>
  </div>
}

view DistrictLabel(seat: Seat) {
  <div class="district">
    <strong>{seat.card.name}</strong>
    <small class="muted">
      {seat.card.spares?.with_noun("spare", "spares") else "No figures yet"}
    </small>
    if not seat.others.is_empty() { <small class="also">"Also in {seat.others}"</small> }
  </div>
}

view DistrictCard(year: Int, seat: Seat, choices: List<ListedGroup>) {
  <DistrictLabel seat={seat}/>
  <menus.Menu
    id={menu_id(seat.card.district_id, seat.group_id)}
    disabled={choices.is_empty()}
    class="ghost icon small"
    aria-label="Choose groups for {seat.card.name}"
  >
    view label() { <Icon name={icons.list_checks}/> }
    for group in choices {
      is_in = seat.card.group_ids.has(group.id)
      <menus.CheckboxItem
        checked={is_in}
        on.click={
          if is_in {
            Server.groups.regroup(year, seat.card.district_id, group.id, none)
          } else {
            Server.groups.regroup(year, seat.card.district_id, none, group.id)
          }
        }
      >
        {group.name}
      </menus.CheckboxItem>
    }
  </menus.Menu>
}

fn removal_warning(left_alone: [Text]) -> Text {
  who = match left_alone {
    [] => "No district will be left on its own."
    [name] => "{name} will be left on its own."
    else => "These will be left on their own: {left_alone.join(", ")}."
  }

  "{who} The reserve may shrink."
}

view GroupHeader(year: Int, group: ListedGroup, added_cost: Str, cards: List<Card>, is_open: Bool) {
  live decision = calls.deciding_on(group)
  live spares = cards.sum(card => card.spares else 0)
  var is_renaming = false

  <header>
    <hgroup>
      <h2>{group.name}</h2>
      <p>
        "{cards.size.with_noun("district", "districts")}, {@spares.with_noun("spare", "spares")}"
      </p>
      <p class="adds">"Adds " <strong>{added_cost}</strong> " to the order"</p>
    </hgroup>
    if is_open {
      <div class="row-buttons">
        <IconButton icon={icons.pencil} label="Rename {group.name}" on.click={@is_renaming = true}/>
        <IconButton
          icon={icons.trash}
          label="Remove {group.name}"
          on.click={
            left_alone = cards.filter(card => card.group_ids.size == 1).map(card => Text(card.name))
            if await dialog.confirm(
              "Remove {group.name}?",
              detail: removal_warning(left_alone),
              accept: "Remove",
              is_destructive: true,
            ) {
              // allow(unchecked-edit): these are the names that the dialog has just shown.
              await Server.groups.remove(year, @decision.seen, Seen.of(left_alone))
            }
          }
        />
      </div>
    }
  </header>
  if @is_renaming {
    <RenameDialog
      id={group.id}
      name={group.name}
      on.save={_ = await Server.groups.rename(year, group.id, value)}
      on.close={@is_renaming = false}
    />
  }
}
