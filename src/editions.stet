// The commands that set an edition's scale and its directory.
part of editor

pub fn Editor.change_scale(edit self, edition: Size, step: Int) {
  scale = Scale.of(@campus.editions[edition].scale + step)
    else return @refuse("The scales go from 1:1 to 1:4.")
  @commit(:set_scale(edition, scale))
}

pub fn Editor.toggle_directory(edit self, edition: Size) { @commit(:toggle_directory(edition)) }

pub fn Editor.change_directory_columns(edit self, edition: Size, step: Int) {
  if not @campus.editions[edition].has_directory {
    return @refuse("The directory is off. Press g to turn it on.")
  }

  columns = ColumnCount.of(@campus.editions[edition].directory_columns + step)
    else return @refuse("A directory has from 1 to 9 columns.")
  @commit(:set_directory_columns(edition, columns))
}
