fn one_job(max_tries: Tries = 3) -> Coordinator {
  needs = ByStep<Need> { money: :one_of(0, 1), materials: :one_of(0, 2), installer: :one_of(0, 3) }
  Coordinator.new([needs], max_tries)
}

fn request(step: Step, need: Need) -> Message {
  Message { job: 0, step, body: :order(:reserve(need)) }
}

fn cancellation(step: Step) -> Message { Message { job: 0, step, body: :order(:cancel) } }

fn Coordinator.fire(edit self, timer: Timer) -> Attempt {
  @on_timer(timer) else panic("the timer is current")
}

test "a job asks for money, materials and an installer in turn" {
  var node = one_job()
  expect node.fire(node.resume()[0]).message == request(:money, :one_of(0, 1))
  expect node.on_answer(0, :money, :granted)?.message == request(:materials, :one_of(0, 2))
  expect node.on_answer(0, :materials, :granted)?.message == request(:installer, :one_of(0, 3))
  expect node.on_answer(0, :installer, :granted) is none
  expect node.phases == [:complete] and node.resume().is_empty()
}

test "a refusal cancels the earlier steps, last first" {
  var node = one_job()
  _ = node.on_answer(0, :money, :granted)
  _ = node.on_answer(0, :materials, :granted)
  expect node.on_answer(0, :installer, :refused)?.message == cancellation(:materials)
  expect node.on_answer(0, :materials, :canceled)?.message == cancellation(:money)
  expect node.on_answer(0, :money, :canceled) is none
  expect node.phases == [:undone(Failure { step: :installer, cause: :refused })]
}

test "a step that's never answered is canceled, and the cancellation is sent until it's answered" {
  var node = one_job(max_tries: 2), timer = node.resume()[0]
  for _ in 0..2 {
    attempt = node.fire(timer)
    expect attempt.message == request(:money, :one_of(0, 1))
    timer = attempt.timer
  }

  for wait in [1s, 2s, 4s, 8s, 8s, 8s] {
    attempt = node.fire(timer)
    expect attempt.message == cancellation(:money) and attempt.timer.wait() == wait
    timer = attempt.timer
  }

  expect node.on_answer(0, :money, :granted) is none  // It's too late to go on.
  expect node.phases[0] is :undoing(:money, _)
  expect node.on_answer(0, :money, each(Answer.canceled, Answer.refused)) is none
  expect node.phases == [:undone(Failure { step: :money, cause: :no_answer })]
}

test "old answers and old timers are ignored" {
  var node = one_job()
  first = node.fire(node.resume()[0])
  _ = node.on_answer(0, :money, :granted)
  expect node.on_answer(0, :money, :granted) is none
  expect node.on_timer(first.timer) is none
  expect node.phases == [:asking(:materials)]
}

test "after a crash, a job carries on from its saved phase" {
  var node = one_job()
  _ = node.on_answer(0, :money, :granted)
  _ = node.on_answer(0, :materials, :refused)
  expect node.fire(node.resume()[0]).message == cancellation(:money)
}
