// Which of a round's runs are at risk, and which of those it saves or loses.
part of round

// Whether the run would block within the look-ahead, by itself or once a job has chilled it.
pub fn Round.is_at_risk(self, run: Size) -> Bool {
  @survey.is_forecast_to_block[run] or @deadlines[run] < @survey.deadlines[run]
}

pub fn Round.saves_a_run_at_risk(self, job: Size) -> Bool {
  for run, found in @saved_by {
    if found == job and @is_at_risk(run) { return true }
  }

  false
}

pub fn Round.at_risk_count(self) -> Int {
  List.filled_by(@deadlines.size, run => run).count(run => @is_at_risk(run))
}

// The forecast that the survey was made from, with what the round's chills do to it.
pub fn Round.chilled_outlook(self, outlook: Outlook) -> Outlook {
  var fates = outlook.fates
  for chill in @chills {
    is_worse = match chill.fate {
      :blocks(minute, _) =>
        minute == @deadlines[chill.run] and minute < @survey.deadlines[chill.run]
      :stays_open(_, _) => not @is_at_risk(chill.run)
    }

    if is_worse { fates[chill.run] = chill.fate }
  }

  Outlook { ..outlook, fates }
}

// How many of the runs that would block are saved.
pub fn Round.saved_at_risk_count(self) -> Int {
  var score = 0
  for run, found in @saved_by {
    if found is not none and @is_at_risk(run) { score += 1 }
  }

  score
}

pub spec fn is_lost(round: Round, run: Int) -> Bool {
  round.saved_by.get(run) is some(none)
    and (round.survey.is_forecast_to_block[run]
      or round.deadlines[run] < round.survey.deadlines[run])
}

pub spec fn lost_runs(round: Round) -> Int {
  range_list(0, round.saved_by.size).count(run => is_lost(round, run))
}

pub fn Round.loses(self, run: Size) -> Bool { @saved_by[run] is none and @is_at_risk(run) }

pub fn Round.lost_count(self) -> Int {
  claim result == lost_runs(self)

  var count = 0
  for run in 0..@saved_by.size {
    if @loses(run) { count += 1 }
  }

  count
}

pub fn Round.loses_a_run(self) -> Bool {
  claim result == any run in 0..@saved_by.size { is_lost(self, run) }

  for run in 0..@saved_by.size {
    if @loses(run) { return true }
  }

  false
}

// With the first to block at the top. That includes runs that are left full since they won't block.
pub fn Round.unsaved_runs(self) -> List<Size> {
  // Every run is either saved or listed, and never both.
  claim every run, job in @saved_by { (job is none) == result.has(run) }

  var runs = List<Size>()
  for run, job in @saved_by {
    if job is none { runs.push(run) }
  }

  runs.sorted_by(run => @deadlines[run])
}

// A run that would have stayed open, but that one of the jobs has chilled and left to block.
pub fn Round.doomed_run(self) -> Size? {
  @chills.first_where(
    chill => @loses(chill.run) and not @survey.is_forecast_to_block[chill.run]
  )?.run
}

// A round that loses a run that would have stayed open is never good enough.
pub fn Round.is_as_good_as(self, other: Round) -> Bool {
  @doomed_run() is none and @lost_count() <= other.lost_count()
}

pub fn Round.is_better_than(self, other: Round) -> Bool {
  @doomed_run() is none and @lost_count() < other.lost_count()
}
