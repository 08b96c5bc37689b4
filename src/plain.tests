// The plain versions of the code that's been tuned, and trips to compare the two on.
import ./motion { Command, Move }
import ./trip { Robot, Trip }

pub data ShortMove { command: Command, ticks: u8 }

pub fn moves_of(short: [ShortMove]) -> List<Move> {
  short.first_items(20).map(move => Move { command: move.command, ticks: move.ticks })
}

fn csv_fields(robot: Robot) -> Text {
  east = F64(robot.velocity.east) / F64(motion.fine)
  north = F64(robot.velocity.north) / F64(motion.fine)
  "{east},{north},{robot.soup.crest().to_fixed(3)},{robot.soup.lost}"
}

pub fn csv_row(trip_number: Int, trip: Trip) -> Text {
  "{trip_number},{trip.ticks},{csv_fields(trip.raw)},{csv_fields(trip.shaped)}\n"
}
