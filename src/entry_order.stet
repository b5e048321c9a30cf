// The order in which a round's criteria and parts were entered, which the retest list follows.
//
// An item's `position` comes from a counter that all audits share, and a new round copies it. A
// page's `next` shows what the list is sorted by, and a position would tell how much other audits
// have entered. So the list is sorted by *place*, which counts just this audit's positions.
//
// A `next` stays good only if no place changes during the round. A new item comes last, so it moves
// no other. A deleted one would move those after it, so it leaves a *vacancy*, which still counts.
// So do the positions in earlier rounds, which never change.
import sql { Row }
import server/db { Tx }
import ./access { Planner, Reader }

// Each of these lists has its own order.
pub type ItemList = criterion | part
pub ItemList is Row

data Position is Row { position: Int }
data Entry is Row { name: Text, position: Int }

// One row, whose `by_name` is a JSON object with the place of each item in the round, if it has
// any.
pub data Places is Row { by_name: Text? }

// Call this before the item is deleted.
pub fn leave_vacancy<Table: sql.Named>(
  planner: Planner,
  edit tx: Tx,
  list: ItemList,
  item: sql.Writable<Table>,
) {
  tx.execute("""
    insert into {planner.vacancies()} (round, list, position)
    select {planner.reader.number}, {list}, position from {item}
    """)
}

// A criterion's name is its key.
pub fn criterion_places(reader: Reader) -> sql.Rows<Places> {
  places(
    reader,
    :criterion,
    "select key as name, position from {reader.criteria()}",
    "select position from {reader.criteria_so_far()}",
  )
}

// A part's name is its kind and its key, as in "page/home".
pub fn part_places(reader: Reader) -> sql.Rows<Places> {
  places(
    reader,
    :part,
    "select kind || '/' || key as name, position from {reader.parts()}",
    "select position from {reader.parts_so_far()}",
  )
}

// `width_bucket` counts the positions in a sorted array that are at or before the item's.
fn places(
  reader: Reader,
  list: ItemList,
  in_round: sql.Rows<Entry>,
  so_far: sql.Rows<Position>,
) -> sql.Rows<Places> {
  """
    select jsonb_object_agg(name, width_bucket(position, array(
      select position from {so_far}
      union select position from {reader.vacancies()} where list = {list}
      order by position
    ))) as by_name
    from {in_round}
    """
}
