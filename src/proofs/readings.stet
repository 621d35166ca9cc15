// Why a poem's readings can be split into lines by `chunks_by`.
part of readings

// In readings that are in order of line, each run is all of one line's readings.
pub proof fn runs_are_lines(readings: [Reading]) {
  require are_in_order(readings)
  decreases readings.size

  spec runs = readings.chunks_by(reading => reading.line)
  claim every run in runs { run == readings_at(readings, run[0].line) }
  claim every reading in readings {
    any run in runs { run[0].line == reading.line }
  }

  if readings.size > 0 {
    first = runs[0]
    rest = readings[first.size..]
    line = readings[0].line
    prove readings == first + rest and runs == [first] + rest.chunks_by(reading => reading.line)
    prove every later in 0..readings.size {
      every earlier in 0..later { readings[earlier].line <= readings[later].line }
    }

    prove every reading in rest { reading.line > line }
    runs_are_lines(rest)
    prove every run in runs { run == readings_at(readings, run[0].line) } by {
      number = run[0].line
      if number == line {
        filter_all(first, reading => reading.line == number)
        filter_none(rest, reading => reading.line == number)
      } else {
        filter_none(first, reading => reading.line == number)
      }
    }
  }
}

// Each of those runs is of a later line than the one before.
pub proof fn runs_ascend(readings: [Reading]) {
  require are_in_order(readings)
  decreases readings.size

  spec runs = readings.chunks_by(reading => reading.line)
  claim every at in 1..runs.size { runs[at - 1][0].line < runs[at][0].line }

  if readings.size > 0 {
    first = runs[0]
    rest = readings[first.size..]
    prove if rest.size > 0 { runs[1][0] == rest[0] and first[0].line < rest[0].line }
    runs_ascend(rest)
  }
}
