import ./fixtures { percent }
import ./verdict { Figure, Wording }

fn exact(count: Int) -> Range { Range { low: count, high: count } }

fn shown(part: Range, whole: Range) -> Text { share_of(part, whole)?.label() else "none" }

expect shown(exact(2), exact(3)) == "66.7%"
expect shown(exact(1), exact(2000)) == "0.1%"
expect shown(exact(0), Range { low: 1, high: 5 }) == "0.0%"
expect shown(Range { low: 2, high: 3 }, Range { low: 4, high: 8 }) == "25.0–75.0%"
expect shown(Range { low: 2, high: 18 }, Range { low: 10, high: 21 }) == "9.5–100.0%"
expect shown(exact(0), exact(0)) == "none"

// The share is this many hundredths of one percent.
fn at(wording: Wording, figure: Figure, count: Int) -> Verdict {
  judge_share(percent(wording, figure), share_of(exact(count), exact(10_000)))
}

test at {
  :at_least, 60, 5999    => :contradicted
  :at_least, 60, 6000    => :supported
  :more_than, 60, 6000   => :contradicted
  :more_than, 60, 6001   => :supported
  :at_most, 60, 6000     => :supported
  :at_most, 60, 6001     => :contradicted
  :fewer_than, 60, 5999  => :supported
  :fewer_than, 60, 6000  => :contradicted
  :exactly, 60, 5949     => :contradicted
  :exactly, 60, 5950     => :supported
  :exactly, 60, 6049     => :supported
  :exactly, 60, 6050     => :contradicted
  :about, 65, 5849       => :contradicted
  :about, 65, 5850       => :supported
  :about, 65, 7150       => :supported
  :about, 65, 7151       => :contradicted
  :nearly, 65, 5849      => :contradicted
  :nearly, 65, 5850      => :supported
  :nearly, 65, 6499      => :supported
  :nearly, 65, 6500      => :contradicted
  :nearly, 0, 0          => :contradicted
  :at_least, 100, 10_000 => :supported
}

test "a figure between the ends is uncertain, though neither end makes it true" {
  share = share_of(Range { low: 1, high: 9 }, exact(10))
  expect judge_share(percent(each(:exactly, :about, :nearly), 50), share) == :uncertain
  expect judge_share(percent(:more_than, 90), share) == :contradicted
}

test "if nobody came, every share is contradicted" (wording: Wording) {
  expect judge_share(percent(wording, each(0, 10, 100)), share_of(exact(0), exact(0)))
    == :contradicted
}
