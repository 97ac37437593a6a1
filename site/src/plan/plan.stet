// A floor plan: where the rails run, and where their transfer points and counters are.
import json { Json }
import shading { Vec2 }
import ../rules/rails { Station }
import ./desk { Desk }
import ./hall
import ./track { Pose, Track, lane_width, point_spacing }

const longest_transfer: F32 = 12
const counter_spacing: F32 = 6

// Tracks wander a little from their lanes where they've been smoothed.
const clearance: F32 = lane_width * 0.85

pub data Transfer { one_end: Station, other_end: Station }
pub Transfer is Json

// A transfer point as it's drawn and aimed at: a bar from one rail's hooks to the other's.
pub data Bridge { from: Vec2, to: Vec2 }

pub type Piece = rail(Track) | transfer(Transfer) | counter(Station)

pub table Refusal | message: Str {
  too_small       | "That loop is too small to hang coats on."
  no_room         | "There's no room for a loop there."
  off_the_floor   | "A loop has to stay inside the hall, and clear of the seats."
  tangled         | "A loop can't cross itself or another loop."
  no_loop_here    | "There's no loop there."
  needs_two_loops | "A transfer point joins two different loops."
  too_long        | "Those loops are too far apart for a transfer point."
  crowded         | "There's one there already."
}

pub type Plan {
  pub readonly tracks: List<Track> = [],
  pub readonly transfers: List<Transfer> = [],
  pub readonly counters: List<Station> = [],
}
  where counters.all(station => is_on(tracks, station))
    and transfers.all(it => is_on(tracks, it.one_end) and is_on(tracks, it.other_end))

pub Plan is Json

fn is_on(tracks: [Track], station: Station) -> Bool {
  station.rail < tracks.size and station.position < tracks[station.rail].hook_count()
}

pub fn Plan.empty() -> Plan { Plan {} }

// Everything in the plan, in an order that it can be built in.
pub fn Plan.pieces(self) -> List<Piece> {
  @tracks.map(track => Piece.rail(track))
    + @transfers.map(transfer => Piece.transfer(transfer))
    + @counters.map(station => Piece.counter(station))
}

pub fn Plan.pose(self, station: Station) -> Pose {
  @tracks[station.rail].pose(F32(station.position))
}

pub fn Plan.desk_of(self, counter: Station) -> Desk { Desk.beside(@pose(counter)) }

pub fn Plan.bridge_of(self, transfer: Transfer) -> Bridge {
  Bridge { from: @pose(transfer.one_end).hook_place(), to: @pose(transfer.other_end).hook_place() }
}

pub fn Plan.station_on(self, rail: Size, place: Vec2) -> Station {
  Station { rail, position: @tracks[rail].nearest(place).0 }
}

// The nearest station of each track that's within reach of a place, nearest first.
pub fn Plan.stations_near(self, place: Vec2, reach: F32) -> List<Station> {
  var found = List<(F32, Station)>()
  for rail, track in @tracks {
    (position, distance) = track.nearest(place)
    if distance <= reach { found.push((distance, Station { rail, position })) }
  }

  found.sorted_by(it => it.0).map(it => it.1)
}

pub fn Plan.add(edit self, take piece: Piece) {
  if @refusal(piece) is some(reason) { fail reason }
  match take piece {
    :rail(track) => @tracks.push(track)
    :transfer(transfer) => @transfers.push(transfer)
    :counter(station) => @counters.push(station)
  }
}

// A loop takes its transfer points and counters with it.
pub fn Plan.remove(edit self, piece: Piece) {
  match piece {
    :rail(track) => @remove_rail(@tracks.find(track) else return)
    :transfer(transfer) => @transfers.retain(other => other != transfer)
    :counter(station) => @counters.retain(other => other != station)
  }
}

fn Plan.remove_rail(edit self, rail: Size) {
  var tracks = copy @tracks
  tracks.remove(rail)
  self = Plan {
    tracks,
    transfers: @transfers.filter_map(transfer => Transfer {
      one_end: try renumbered(transfer.one_end, rail),
      other_end: try renumbered(transfer.other_end, rail),
    }),
    counters: @counters.filter_map(station => renumbered(station, rail)),
  }
}

// What a station is called once a rail has been removed, or none if it was on that rail.
fn renumbered(station: Station, removed: Size) -> Station? {
  if station.rail == removed { return none }
  if station.rail < removed { station } else { Station { ..station, rail: station.rail - 1 } }
}

// Why this piece can't be built, or none if it can.
pub fn Plan.refusal(self, piece: Piece) -> Refusal? {
  match piece {
    :rail(track) => @refuse_track(track)
    :transfer(transfer) => @refuse_transfer(transfer)
    :counter(station) => {
      is_crowded = @counters.any(other => @distance(other, station) < counter_spacing)
      if is_crowded { :crowded } else { none }
    }
  }
}

fn Plan.refuse_track(self, track: Track) -> Refusal? {
  if not track.points.all(hall.can_build_at) { return :off_the_floor }
  if touches_itself(track) or @tracks.any(other => touch(track, other)) { return :tangled }
  none
}

fn Plan.refuse_transfer(self, transfer: Transfer) -> Refusal? {
  Transfer { one_end, other_end } = transfer
  if one_end.rail == other_end.rail { return :needs_two_loops }
  if @distance(one_end, other_end) > longest_transfer { return :too_long }
  middle = @middle_of(transfer)
  is_crowded = @transfers.any(other => (@middle_of(other) - middle).length() < 1.5)
  if is_crowded { :crowded } else { none }
}

pub fn Plan.middle_of(self, transfer: Transfer) -> Vec2 {
  @pose(transfer.one_end).at.mix(@pose(transfer.other_end).at, 0.5)
}

fn Plan.distance(self, from: Station, to: Station) -> F32 {
  (@pose(from).at - @pose(to).at).length()
}

fn touch(one: Track, other: Track) -> Bool {
  // A track can't get any closer than the distance that it runs, so most points can be skipped.
  var index = 0
  while index < one.points.size {
    spare = other.nearest(one.points[index]).1 - clearance
    if spare < 0 { return true }
    index += (spare / point_spacing).to_int_clamped(1, 1000)
  }

  false
}

// Points that are only a few apart along the track are bound to be close, so those don't count.
fn touches_itself(track: Track) -> Bool {
  count = track.points.size
  for index, point in track.points {
    for ahead in 5..=count / 2 {
      if (track.points[(index + ahead) % count] - point).length() < clearance { return true }
    }
  }

  false
}
