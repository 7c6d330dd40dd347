// The plan: the file that records each version's order, from printing until scoring.
import codec
import json { Json }
import sha256
import ./exam { Exam, Letter, max_options }
import ./shuffle
import ./version { Slot, Version }

// The file is for people to audit too, so it numbers questions from 1, and names options by their
// letters in the master copy.
data SavedSlot { question: QuestionNumber, options: Letters }

// Plans from earlier releases have no checksum.
data SavedPlan { exam: Text, seed: Text, versions: List<List<SavedSlot>>, checksum: Text? = none }
  where versions.size > 0, "a plan has at least one version"

type QuestionNumber = Size where it >= 1
type Letters = Text where it.size <= max_options and it.bytes.all(byte => 'A' <= byte <= 'Z')

SavedPlan is Json { is_saved = true }

pub type BadPlan = unreadable(Text) | other_exam | unfair(code: Int) | edited

// Identifies an exam by all but its key, so that a key can be corrected after printing.
pub fn fingerprint(master: Exam) -> Text {
  var described = "title {json.quote(master.title)}\n"
  for passage in master.passages { described.add("passage {json.quote(passage)}\n") }
  for question in master.questions {
    described.add("question {question.passage else -1} {json.quote(question.text)}\n")
    for option in question.options {
      described.add("option {option.is_fixed} {json.quote(option.text)}\n")
    }
  }

  codec.hex(sha256.sha256(described))
}

// Covers all that the plan says, but not how its JSON is laid out.
fn checksum_of(saved: SavedPlan) -> Text {
  var described = "exam {saved.exam}\nseed {json.quote(saved.seed)}"
  for slots in saved.versions {
    described.add("\nversion")
    for slot in slots { described.add(" {slot.question}{slot.options}") }
  }

  codec.hex(sha256.sha256(described))
}

// Whether the plan is still what `make` wrote. Fair versions aren't enough, since two could have
// changed places after the papers were printed.
fn is_as_made(saved: SavedPlan, master: Exam, versions: [Version]) -> Bool {
  proved require every listed in versions { version.is_fair(listed, master) }

  if saved.checksum is some(checksum) { return checksum == checksum_of(saved) }
  saved.seed.to_u64() is some(seed) and shuffle.could_have_made(master, versions, seed)
}

fn to_saved(slot: Slot) -> SavedSlot {
  var letters = ""
  for option in slot.options { letters.push(exam.letter(option)) }
  SavedSlot { question: slot.question + 1, options: letters }
}

fn from_saved(saved: SavedSlot) -> Slot {
  Slot {
    question: saved.question - 1,
    options: saved.options.bytes.map(byte => Letter(byte - 'A')),
  }
}

pub fn encode(master: Exam, seed: u64, versions: [Version]) -> Text {
  var saved = SavedPlan {
    exam: fingerprint(master),
    seed: "{seed}",
    versions: versions.map(made => made.slots.map(slot => to_saved(slot))),
  }

  saved.checksum = checksum_of(saved)
  json.encode(saved) + "\n"
}

// Returns the versions in the order of their codes, which count from 1.
pub fn decode(master: Exam, text: [u8]) -> List<Version> fails BadPlan {
  claim if succeeds {
    every each_one in result { version.is_fair(each_one, master) }
  }

  // They're the file's, in its order, and it's for this exam and has the right checksum, if any.
  claim if succeeds {
    json.decode_strict<SavedPlan>(text) returns listed
      and result
        == listed.versions.map(slots => Version { slots: slots.map(slot => from_saved(slot)) })
      and listed.exam == fingerprint(master)
      and (listed.checksum is none or listed.checksum == checksum_of(listed))
  }

  saved = json.decode_strict<SavedPlan>(text) catch e { fail :unreadable("{e}") }
  if saved.exam != fingerprint(master) { fail :other_exam }

  versions = saved.versions.map(slots => Version { slots: slots.map(slot => from_saved(slot)) })
  for at, each_one in versions {
    if not each_one.is_valid(master) { fail :unfair(code: at + 1) }
  }

  if not is_as_made(saved, master, versions) { fail :edited }
  versions
}
