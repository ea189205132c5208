test "twelve posts share twenty tasks" {
  expect Set.of(all_tasks).size == 20 and Set.of(all_posts).size == 12
  expect Set.of(all_tasks.map(task => task.post())) == Set.of(all_posts)
}

test "each task is listed after all that it needs" {
  for index, task in all_tasks {
    expect task.needs().all(need => all_tasks[..index].has(need))
  }
}

test "a wheel waits for the jacks at its end and on its side" {
  expect Task.loosen(:rear_left).needs() == [:lift(:rear), :lift(:left)]
  expect Task.lower(:right).needs() == [:tighten(:front_right), :tighten(:rear_right)]
}
