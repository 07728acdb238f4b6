import ./issue { sample }
import ./job { Job }

test "every setting takes the type of number that its row has" (setting: Setting, job: Job) {
  number = setting.row_in(Issue { ..sample, job, ad_page_price: 7 }).number
  var issue = copy sample
  setting.set_in(edit issue, number)
  expect setting.row_in(issue).number == number
}
