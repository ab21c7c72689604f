type Step = work | cleanup

test "the cleanup runs once however the work ends, and the last failure is passed on" {
  failing = each<List<Step>>([], [:work], [:cleanup], [:work, :cleanup])
  var cleanups = 0, failure: Step? = none
  with_cleanup(
    () => if failing.has(:work) { fail Step.work },
    () => {
      cleanups += 1
      if failing.has(:cleanup) { fail Step.cleanup }
    },
  ) catch e {
    failure = e
  }

  expect cleanups == 1 and failure == failing.last()
}
