// Every way that a call of this package can fail.

pub type Error =
  | missing(Text)
  | exists(Text)
  | not_a_folder(Text)
  | not_a_file(Text)
  | not_empty(Text)
  | bad_path(Text)
  | out_of_range
  | volume_full
  | overlay_full
  | damaged(Text)
  | power_lost

Error is Shown {
  fn text(self) -> Text {
    match self {
      :missing(path) => "{path} doesn't exist"
      :exists(path) => "{path} already exists"
      :not_a_folder(path) => "{path} isn't a folder"
      :not_a_file(path) => "{path} isn't a file"
      :not_empty(path) => "the folder {path} isn't empty"
      :bad_path(path) => "the path \"{path}\" can't be used for this"
      :out_of_range => "a sector's number or a size is out of range"
      :volume_full => "the volume has too few free sectors"
      :overlay_full => "the overlay has reached its overlay_limit"
      :damaged(what) => "the volume is damaged: {what}"
      :power_lost => "the power was lost, and the volume needs a restart"
    }
  }
}
