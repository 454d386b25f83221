// Draws the Groups board, and saves the changes that are made on it.
import calls { Seen }
import icons { Icon }
import widgets/menus
import ../../share/grouping { regrouped }
import ../../src/groups { Board, BoardDistrict, BoardGroup, ListedGroup }
import ../../src/order_sheet { Order }
import ./card_mover { DropZone, HeldCard, MovableCard }
import ./figures { dollars }
import ./name_forms { RenameDialog }
import ./row_buttons { confirm_removal, RowButtons }
import ./zones { Card, has_card, lay_out }

// A change shows while it's being saved, and goes back if it's refused.
fn as_shown(year: Int, take district: BoardDistrict) -> BoardDistrict {
  for call in Server.groups.regroup.pending {
    if call.args.year == year and call.args.district_id == district.id {
      district.group_ids = regrouped(district.group_ids, call.args.from, call.args.to)
    }
  }

  district
}

fn menu_id(district_id: Str, group_id: Text?) -> HtmlName {
  "groups-{district_id}-{group_id else ""}"
}

pub view GroupBoard(year: Int, saved: Board, order: Order, is_open: Bool) {
  live zones = lay_out(saved.groups, saved.districts.map(district => as_shown(year, district)))
  live moving =
    card_mover.mover(@zones, is_open, on.move: drop(value.district_id, value.from, value.to))

  fn drop(district_id: Text, from: Text?, to: Text?) {
    if from == to { return }
    Server.groups.regroup(year, district_id, from, to)

    // It's drawn as a new card, so the focus wouldn't follow it.
    has_landed = to is not none or has_card(@zones, district_id, none)
    if has_landed { Window.focus(menu_id(district_id, to)) }
  }

  <div class="board" class.awaiting-tap={@moving.held is not none and not @moving.is_dragging}>
    for zone in @zones key zone.group_id() else "" {
      <DropZone moving={@moving} zone={zone}>
        if zone.group is some(group) {
          <GroupHeader
            year={year}
            group={group.listed}
            added_cost={dollars(group.added_cost, order)}
            cards={zone.cards}
            is_open={is_open}
          />
        } else {
          <header><hgroup><h2>{zone.name()}</h2><p>"Each is a group of one"</p></hgroup></header>
        }
        if is_open {
          <ul class="cards" aria-label={zone.name()}>
            for card in zone.cards key card.district.id {
              <MovableCard moving={@moving} card={card}>
                <LabelAndMenu year={year} card={card} choices={saved.groups}/>
              </MovableCard>
            }
          </ul>
        } else {
          <ul class="list">
            for card in zone.cards key card.district.id {
              <li><CardLabel card={card}/></li>
            }
          </ul>
        }
      </DropZone>
    }
    <HeldCard moving={@moving}/>
  </div>
}

view CardLabel(card: Card) {
  <div class="district">
    <strong>{card.district.name}</strong>
    <small class="muted">
      {card.district.spares?.with_noun("spare", "spares") else "No figures yet"}
    </small>
    if not card.other_groups.is_empty() {
      <small class="also">"Also in {card.other_groups}"</small>
    }
  </div>
}

view LabelAndMenu(year: Int, card: Card, choices: List<BoardGroup>) {
  <CardLabel card={card}/>
  <menus.Menu
    id={menu_id(card.district.id, card.group_id)}
    disabled={choices.is_empty()}
    class="ghost icon small"
    aria-label="Choose groups for {card.district.name}"
  >
    view label() { <Icon name={icons.list_checks}/> }
    for choice in choices key choice.listed.id {
      group = choice.listed
      is_in = card.district.group_ids.has(group.id)
      <menus.CheckboxItem
        checked={is_in}
        on.click={
          if is_in {
            Server.groups.regroup(year, card.district.id, group.id, none)
          } else {
            Server.groups.regroup(year, card.district.id, none, group.id)
          }
        }
      >
        {group.name}
      </menus.CheckboxItem>
    }
  </menus.Menu>
}

fn removal_warning(left_alone: [Text]) -> Text {
  who = match left_alone {
    [] => "No district will be left on its own."
    [name] => "{name} will be left on its own."
    else => "These will be left on their own: {left_alone.join(", ")}."
  }

  "{who} The reserve may shrink."
}

view GroupHeader(year: Int, group: ListedGroup, added_cost: Str, cards: List<Card>, is_open: Bool) {
  live decision = calls.deciding_on(group)
  live spares = cards.sum(card => card.district.spares else 0)
  var is_renaming = false

  <header>
    <hgroup>
      <h2>{group.name}</h2>
      <p>
        "{cards.size.with_noun("district", "districts")}, {@spares.with_noun("spare", "spares")}"
      </p>
      <p class="adds">"Adds " <strong>{added_cost}</strong> " to the order"</p>
    </hgroup>
    if is_open {
      <RowButtons
        name={group.name}
        verb="Rename"
        on.change={@is_renaming = true}
        on.remove={
          only_here = cards.filter(card => card.district.group_ids.size == 1)
          left_alone = only_here.map(card => Text(card.district.name))
          if await confirm_removal(group.name, removal_warning(left_alone)) {
            // allow(unchecked-edit): these are the names that the dialog has just shown.
            await Server.groups.remove(year, @decision.seen, Seen.of(left_alone))
          }
        }
      />
    }
  </header>
  if @is_renaming {
    <RenameDialog
      id={group.id}
      name={group.name}
      on.save={_ = await Server.groups.rename(year, group.id, value)}
      on.close={@is_renaming = false}
    />
  }
}
