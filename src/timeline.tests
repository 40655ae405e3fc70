shared port Diary = DiaryState { note, all }

type DiaryState { lines: List<Text> = [] }

fn DiaryState.note(edit self, time: Time, text: Str) { @lines.push("{time} {text}") }

fn DiaryState.all(self) -> List<Text> { @lines }

fn note(text: Str) { Diary.note(Timeline.now(), text) }

fn Actor.sleep(self, duration: Duration) { @sleep_until(Timeline.now() + duration.micros()) }

with Timeline = TimelineState(3), Diary = DiaryState {}

fn run_three(work: concurrent fn(Int, Actor)) {
  simulate(() => tasks.each_index(3, number => act(number, actor => work(number, actor))))
}

test "sleepers wake by their times, and ties go to the first that slept" {
  run_three((number, actor) => {
    for _ in 0..2 {
      actor.sleep(if number == 0 { 20us } else { 10us })
      note("actor {number}")
    }
  })

  expect Diary.all()
    == ["10 actor 1", "10 actor 2", "20 actor 0", "20 actor 1", "20 actor 2", "40 actor 0"]
}

test "time never goes back" {
  run_three((number, actor) => if number == 0 {
    actor.sleep(1h)
    actor.sleep_until(5)
    note("awake")
  })

  expect Diary.all() == ["3600000000 awake"]
}

test "a wake goes to the longest waiter, and the end of the run releases the rest" {
  run_three((number, actor) => if number < 2 {
    was_woken = actor.wait_for(:completion)
    note("actor {number} {was_woken}")
  } else {
    Timeline.wake_one(:free_slot)
    actor.sleep(5us)
    Timeline.wake_one(:completion)
    actor.sleep(5us)
  })

  expect Diary.all() == ["5 actor 0 true", "10 actor 1 false"]
}

test "a lower rank is woken first, even if it began to wait later" {
  run_three((number, actor) => if number < 2 {
    was_woken = actor.wait_for(:free_slot, rank: 1 - number)
    note("actor {number} {was_woken}")
  } else {
    Timeline.wake_one(:free_slot)
  })

  expect Diary.all() == ["0 actor 1 true", "0 actor 0 false"]
}
