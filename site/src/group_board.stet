// A board with a column for each storm group, and a card for each district.
import calls
import icons { Icon }
import extra/sortable
import widgets/dialog
import widgets/menus
import ../../src/groups { Board, Card, ListedGroup }
import ./layout { IconButton }
import ./name_forms { RenameDialog }

// A move shows while it's being saved, and goes back if it's refused.
fn shown_group(card: Card) -> Text? {
  match Server.groups.place.pending_for(card.district_id) {
    some(pending) => pending.group_id
    none => card.group_id
  }
}

pub view GroupBoard(year: Int, saved: Board, is_open: Bool) {
  // The first column has the districts that are in no group.
  live column_ids: List<Text?> = [none] + saved.groups.map(group => some(Text(group.id)))
  live lists = @column_ids.map(id => saved.cards.filter(card => shown_group(card) == id))
  live board = sortable.board(
    @lists,
    card => card.district_id,
    card => card.name,
    on.move: Server.groups.place(value.id, year, @column_ids[value.to.list]),
  )

  <div class="board">
    for at, id in @column_ids key id else "" {
      group: read ListedGroup? = saved.groups.first_where(it => it.id == id)
      <div class="zone" class.ungrouped={id is none}>
        if group is some(found) {
          <GroupHeader year={year} group={found} cards={@lists[at]} is_open={is_open}/>
        } else {
          <header><hgroup><h2>"On their own"</h2><p>"Each is a group of one"</p></hgroup></header>
        }
        if is_open {
          <sortable.Column board={@board} index={at} label={group?.name else "On their own"}>
            view row(card) {
              <DistrictCard year={year} card={card} choices={saved.groups}/>
            }
          </sortable.Column>
        } else {
          <ul class="list">
            for card in @lists[at] { <li><DistrictLabel card={card}/></li> }
          </ul>
        }
      </div>
    }
  </div>
}

view DistrictLabel(card: Card) {
  <div class="district">
    <strong>{card.name}</strong>
    <small class="muted">{card.spares?.with_noun("spare", "spares") else "No figures yet"}</small>
  </div>
}

view DistrictCard(year: Int, card: Card, choices: List<ListedGroup>) {
  <DistrictLabel card={card}/>
  <menus.Menu class="ghost icon small" aria-label="Choose a group for {card.name}">
    view label() { <Icon name={icons.arrow_right_left}/> }
    <menus.RadioItem
      checked={card.group_id is none}
      on.click={Server.groups.place(card.district_id, year, none)}
    >
      "On its own"
    </menus.RadioItem>
    for group in choices {
      <menus.RadioItem
        checked={card.group_id == group.id}
        on.click={Server.groups.place(card.district_id, year, group.id)}
      >
        {group.name}
      </menus.RadioItem>
    }
  </menus.Menu>
}

view GroupHeader(year: Int, group: ListedGroup, cards: List<Card>, is_open: Bool) {
  live decision = calls.deciding_on(group)
  live spares = cards.sum(card => card.spares else 0)
  var is_renaming = false

  <header>
    <hgroup>
      <h2>{group.name}</h2>
      <p>
        "{cards.size.with_noun("district", "districts")}, {@spares.with_noun("spare", "spares")}"
      </p>
    </hgroup>
    if is_open {
      <div class="zone-buttons">
        <IconButton icon={icons.pencil} label="Rename {group.name}" on.click={@is_renaming = true}/>
        <IconButton
          icon={icons.trash}
          label="Remove {group.name}"
          on.click={
            detail = "Its districts will be on their own, so the reserve may shrink."
            if await dialog.confirm(
              "Remove {group.name}?",
              detail: detail,
              accept: "Remove",
              is_destructive: true,
            ) {
              await Server.groups.remove(year, @decision.seen)
            }
          }
        />
      </div>
    }
  </header>
  if @is_renaming {
    <RenameDialog
      id={group.id}
      name={group.name}
      on.save={_ = await Server.groups.rename(year, group.id, value)}
      on.close={@is_renaming = false}
    />
  }
}
