// Makes a whole apartment from its number. The same number always gives the same apartment.
import random { Rng }
import ../rules/floor { Area, Floor, Square }
import ../rules/robot { Heading }
import ../rules/run { Mode, Run, safe_ticks }
import ./furniture { Piece }
import ./layout { Room }

pub const last_number = 99
pub type Number = Int where 1 <= it <= last_number

pub fn all_numbers() -> List<Number> { List.filled_by(last_number, i => Number(i + 1)) }

pub data Apartment {
  rooms: List<Room>,
  doors: List<Area>,
  furniture: List<Piece> = [],
  rugs: List<Area> = [],
  stairwells: List<Area> = [],
  dock: Square = Square { x: 0, y: 0 },
}

// Drafts are made at random until one turns out to be fit to play.
pub fn Apartment.new(number: Number) -> Apartment {
  var rng = random.new(number)
  loop {
    apartment = draft(stairwells_in(number), edit rng) else continue
    run = apartment.start_run()
    if apartment.rooms.all(room => is_open(room, run)) and starts_safely(run) { return apartment }
  }
}

table stairwells_in(number: Number) -> Int {
  1      => 1
  2..=3  => 2
  4..=6  => 3
  7..=11 => 4
  else   => 5
}

pub fn Apartment.floor(self) -> Floor {
  var floor = Floor()
  for room in @rooms { floor.lay(room.area, :bare) }
  for door in @doors { floor.lay(door, :bare) }
  for rug in @rugs { floor.lay(rug, :rug) }
  for stairwell in @stairwells { floor.lay(stairwell, :stairs) }
  for piece in @furniture { floor.lay(piece.area, :solid) }
  floor
}

// The robot sets off toward the middle of the living room.
pub fn Apartment.start_run(self, mode: Mode = :quick) -> Run {
  room = @living_room()
  heading = Heading {
    is_rightward: 2 * @dock.x < room.left + room.right,
    is_downward: 2 * @dock.y < room.top + room.bottom,
  }

  Run(@floor(), @dock, heading, mode)
}

fn Apartment.living_room(self) -> Area { @rooms[0].area }

// Whether the robot can get to three quarters of the room's floor.
fn is_open(room: Room, run: Run) -> Bool {
  squares = room.area.squares().count(square => run.floor.at(square) is :bare | :rug)
  4 * run.cleaning.share_of(room.area).target >= 3 * squares
}

// The press that starts a run also covers the sensor, so a long one mustn't be fatal.
fn starts_safely(take run: Run) -> Bool {
  for _ in 0..safe_ticks { _ = run.tick(true) }
  run.ending() is none
}

// Gives none if there turns out to be no room for something.
fn draft(stairwell_count: Int, edit rng: Rng) -> Apartment? {
  rooms = layout.divide_into_rooms(edit rng)
  doors = layout.place_doors(rooms, edit rng)
  var apartment = Apartment { rooms, doors, rugs: doors.map(doormat) }
  (sofa, plant) = try rng.choice(apartment.free_nooks())
  apartment.furniture = [sofa, plant]
  for room in rooms { apartment.furnish(room, edit rng) }
  for room in rooms {
    if rng.choice(apartment.free_patches(room.area)) is some(rug) { apartment.rugs.push(rug) }
  }

  for _ in 0..stairwell_count {
    stairwell = try rng.choice(apartment.patches_near_rugs())
    apartment.stairwells.push(stairwell)
  }

  apartment.dock = try rng.choice(apartment.free_docks())
  apartment
}

// With a rug in every doorway, the robot changes rooms only when the player says so.
fn doormat(door: Area) -> Area {
  if door.is_wide() {
    Area { ..door, top: door.top - 1, bottom: door.bottom + 1 }
  } else {
    Area { ..door, left: door.left - 1, right: door.right + 1 }
  }
}

fn Apartment.furnish(edit self, room: Room, edit rng: Rng) {
  for kind in furniture.wanted_in(room.purpose) {
    places = furniture.along_walls(kind, room.area).filter(piece => @is_free(piece.area))
    if rng.choice(places) is some(piece) { @furniture.push(piece) }
  }
}

// There are always two squares between a rug and the stairs, which is the time to let go.
const dark_margin = 2

fn Apartment.is_free(self, area: Area) -> Bool {
  surroundings = area.grown(dark_margin)
  not @furniture.any(piece => piece.area.overlaps(area.grown(1)))
    and not @rugs.any(rug => rug.overlaps(surroundings))
    and not @stairwells.any(stairwell => stairwell.overlaps(surroundings))
}

fn Apartment.free_nooks(self) -> List<(Piece, Piece)> {
  furniture.sofa_nooks(@living_room())
    .filter(((sofa, plant)) => @is_free(sofa.area) and @is_free(plant.area))
}

// Rugs and stairwells come in the same sizes, so that their shapes don't give them away.
fn Apartment.free_patches(self, room: Area) -> List<Area> {
  inside = room.grown(-1)
  inside.squares()
    .flat_map(corner => [Area(corner.x, corner.y, 4, 3), Area(corner.x, corner.y, 3, 4)])
    .filter(patch => patch.shared_with(inside) == patch and @is_free(patch))
}

fn Apartment.patches_near_rugs(self) -> List<Area> {
  @rooms
    .flat_map(room => @free_patches(room.area))
    .filter(patch => @rugs.any(rug => rug.overlaps(patch.grown(dark_margin + 2))))
}

fn Apartment.free_docks(self) -> List<Square> {
  @living_room().grown(-1).squares().filter(square => @is_free(square.footprint()))
}
