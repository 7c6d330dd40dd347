import sim
import system { FakeDisk }
import ./exam
import ./helpers { sample_exam }
import ./shuffle

with Fs, Disk, FileInfo, FileControl = FakeDisk.new()

fn sample_reporter() -> Reporter {
  master = exam.parse(sample_exam)
  Reporter.new(master, shuffle.make_versions(master, 4, 2027), 6)
}

const sample_sheets: Str = embed "../sample/sheets.csv"

fn reports_in(folder: Str) -> List<List<u8>?> {
  report_names.map(name => Fs.files.get("{folder}/{name}").map(bytes => copy bytes))
}

test "the reports don't depend on how the input is cut into pieces" {
  Fs.files["in"] = copy sample_sheets.repeat(10).trim_end().bytes
  reporter = sample_reporter()
  whole = save_reports(reporter, io.reader("in"), "whole")
  expect save_reports(reporter, io.reader("in"), "cut", each(1, 20, 21, 100)) == whole
  expect reports_in("cut") == reports_in("whole")
}

test "whatever fails, a folder never mixes two runs, or has scores without the other reports" {
  Fs.files["old.csv"] = copy "zed,1,------------\n".bytes
  Fs.files["new.csv"] = copy sample_sheets.bytes
  reporter = sample_reporter()
  _ = save_reports(reporter, io.reader("new.csv"), "new")
  _ = save_reports(reporter, io.reader("old.csv"), "out")
  runs = [reports_in("out"), reports_in("new")]

  always(
    () => {
      found = reports_in("out")
      is_from_one_run = runs.any(run => [0, 1, 2].all(i => found[i] is none or found[i] == run[i]))
      is_from_one_run and (found[0] is none or not found.has(none))
    },
    () => {
      simulate(() => sim.with_crashes(() => {
        _ = save_reports(reporter, io.reader("new.csv"), "out") catch _ { return }
        expect reports_in("out") == runs[1]
      }))

      Disk.restart(Sim.below(9))
    },
  )
}
