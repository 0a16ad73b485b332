// Opening a recording. One that can't be read leaves the current one as it was.
import ../files/reader
import ../rules/recording { Recording }
import ./fixing
import ./playhead
import ./rows
import ./selection
import ./session
import ./trial

pub data Refusal { file_name: Text, reason: Text }

pub var refusal: Refusal? = none

pub action open_files(files: List<File>) {
  restart if running

  file = files.first() else return
  file_name = Files.name(file)
  text = await Files.read_text(file) else {
    @refusal = Refusal { file_name, reason: "It couldn't be read as UTF-8 text." }
    return
  }

  show(reader.read(text, file_name) catch error {
    @refusal = Refusal { file_name, reason: error.reason }
    return
  })
}

pub fn open_sample() {
  open_files.stop()
  show(session.sample())
}

pub fn dismiss_refusal() { @refusal = none }

fn show(take recording: Recording) {
  @refusal = none
  session.open(recording)
  playhead.reset()
  rows.list_all()
  selection.reset()
  trial.set_earlier(0)
  fixing.forget_unfit()
}
