// Writes one listener's report.
import json { Json }
import time { Date }
import ./streaks/streaks { Report, Upload }

data Line { name: Text, report: Report, tokens_returned: List<Date> }

Line is Json

pub fn as_json(name: Str, upload: Upload) -> Text {
  json.encode(Line { name, report: upload.report, tokens_returned: upload.tokens_returned }) + "\n"
}
