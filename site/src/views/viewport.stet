// A canvas has to be painted again whenever this changes.
pub var size = Window.size()

task follow_size {
  loop {
    await Window.wait_for(["resize"])
    @size = Window.size()
  }
}
