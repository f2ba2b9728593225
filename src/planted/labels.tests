// These plant passwords after a label in Markdown.
import ./planting { Frame, Picks, flagged, frame_of, password_with, setting_marks }

// Each has a label, the value with or without quotes, and perhaps a remark.
pub fn label_frames() -> List<Frame> {
  labels: List<Text> = ["**Password:**", "- **API_KEY:**", "*Secret:*", "# **Password:** "]
  labels.flat_map(label => {
    ["", "`", "\"", "'"].flat_map(quote => {
      ["", " (demo only)", ", for now"].map(remark => {
        frame_of("README.md", "{label} {quote}VALUE{quote}{remark}")
      })
    })
  })
}

test "after a label, a password of any kind is one value, without the label's marks" (
  picks: Picks,
) {
  drawn = password_with(setting_marks, picks)
  underlined = label_frames().map(frame => Frame { ..frame, line: frame.line.replace("**", "__") })
  for frame in label_frames() + underlined {
    for password in [drawn.replace("77", "ten"), "83749201", "open sesame"] {
      // It's only a guess where a remark begins after a bare password with spaces.
      has_remark = frame.line.contains("VALUE ") or frame.line.contains("VALUE,")
      if password.has(' ') and has_remark { continue }
      expect (frame.line, flagged(frame.holding(password))) == (frame.line, [password])
      expect (frame.line, flagged(frame.holding(password), [copy password.bytes]))
        == (frame.line, [])
    }
  }
}
