// The figures beside the board: the battery, the share that's swept, and each room's share.
import fields { Fields }
import icons { Icon }
import extra/data_table
import ./game
import ./generator/layout { Room }
import ./rules/cleaning { Cleaning }
import ./rules/run { full_battery, in_seconds }
import ./rules/stars

pub view Battery() {
  live seconds = game.run.seconds_left()

  <div class="battery" class.low={@seconds <= 10}>
    <Icon name={icons.zap}/>
    "Battery"
    <Bar percent={100.0 * F64(game.run.battery) / F64(full_battery)}/>
    <b>"{@seconds} s"</b>
  </div>
}

// What a fall would score, and what a docking would earn.
pub view Bin() {
  <div class="bin">
    <p>"Kept " <b>"{game.run.kept().percent()}%"</b></p>
    <p>"Bin worth " <b>{in_seconds(game.run.bin_worth())}</b></p>
  </div>
}

pub view Total() {
  live share = game.run.cleaning.share()

  <div class="total">
    <p>
      <strong>"{@share.percent()}%"</strong>
      <span>"{@share.cleaned.with_commas()} of {@share.target.with_commas()} squares"</span>
    </p>
    <div class="goals">
      <Bar percent={F64(@share.percent())}/>
      for i, goal in stars.goals(game.mode) key i {
        <small class.reached={i < game.stars_earned} style.left="{goal}%">
          <Icon name={icons.star}/>
          "{goal}%"
        </small>
      }
    </div>
  </div>
}

pub view Stars(earned: Int) {
  <span class="stars">
    <span class="earned">{"★".repeat(earned)}</span>
    {"☆".repeat(stars.goals(game.mode).size - earned)}
  </span>
}

view Bar(percent: F64) {
  <span class="bar"><span style.width="{percent}%"></span></span>
}

data RoomRow { id: Text, room: Text, percent: Int }
RoomRow is Fields

fn row_for(room: Room, cleaning: Cleaning) -> RoomRow {
  percent = room.percent_swept(cleaning)
  RoomRow { id: room.purpose.name, room: room.purpose.label, percent }
}

pub view Rooms() {
  live rows = game.apartment.rooms.map(room => row_for(room, game.run.cleaning))
  live columns = [
    data_table.column("room", "Room", sortable: false),
    data_table.column("percent", "Swept", sortable: false, numeric: true),
  ]
  live table = data_table.table(@rows, row => row.id, @columns, is_paged: false)

  <div class="panel rooms">
    <data_table.Table table={@table} label="Rooms" cards={false} cell={RoomCell}/>
  </div>
}

view RoomCell(row: RoomRow, field: Text) {
  if field == "room" {
    {row.room}
  } else {
    <span class="share" data-room={row.id}>
      <Bar percent={F64(row.percent)}/><b>"{row.percent}%"</b>
    </span>
  }
}
