// The state of the ride that a solved room gets.
import ./frames { each_frame }
import ./game
import ./rules/tour { Tour }
import ./sound

// How far into the ride it is. This is none once the ride is over.
var elapsed: F64? = none

pub live tour = Tour(game.worksheet.marks, game.clues.logs)
pub live is_under_way = @elapsed is not none
pub live time = @elapsed else @tour.duration()
pub live lap = @tour.lap_at(@time)

// For each log, how many of its runs have been ridden.
pub live runs_done = @tour.laps.map(each_lap => each_lap.runs_done(@time))

pub live bumps = @runs_done.sum()

pub fn start() { @elapsed = 0.0 }
pub fn stop() { @elapsed = none }

task advance {
  run while @is_under_way

  await each_frame(seconds => {
    @elapsed = if @time + seconds < @tour.duration() { @time + seconds } else { none }
  })
}

task follow_with_the_logs {
  run while @is_under_way
  restart on @lap

  game.choose_log(@lap)
}

task thud {
  run while @is_under_way
  restart on @bumps

  if @bumps > 0 { sound.bump() }
}
