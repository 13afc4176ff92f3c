import file_details
import system { FakeDisk }

with Fs, Disk, FileInfo, FileControl = FakeDisk.new(), Signals = sockets.FakeSignals.new()

test "a free name passes the check, which leaves nothing" {
  expect check("berg.png") succeeds
  expect io.list_names(".").is_empty()
}

test "a name is taken by any file, even the same picture, and by a folder or a broken link" {
  match each(0..4) {
    0 => io.save("berg.png", "")
    1 => io.save("berg.png", "picture")
    2 => io.make_folders("berg.png")
    else => file_details.make_symlink("nowhere", "berg.png")
  }

  changes = Fs.changes_tried
  expect check("berg.png") fails io.Error { reason: :exists, .. }
  expect save("berg.png", "picture") fails io.Error { reason: :exists, .. }
  expect Fs.changes_tried == changes
}

test "the check fails where no file can be made" {
  io.save("file", "")
  io.make_folders("locked")
  file_details.chmod("locked", 0o555)
  expect check("missing/berg.png") fails io.Error { reason: :missing, .. }
  expect check("file/berg.png") fails io.Error { reason: :not_folder, .. }
  expect check("locked/berg.png") fails io.Error { reason: :denied, .. }
  expect io.list_names(".") == ["file", "locked"]
}

test "whichever step fails, a save leaves the whole picture, or fails and leaves nothing" {
  match each(0..3) {
    0 => Fs.failing_changes = [each(0..6)]
    1 => Fs.syncs_before_failure = each(0..3)
    else => Fs.free_bytes = each(0, 6, 7)
  }

  save("berg.png", "picture") catch _ {
    expect io.list_names(".").is_empty()
    return
  }

  expect io.list_names(".") == ["berg.png"] and io.read_text("berg.png") == "picture"
}

test "a power cut leaves the whole picture or none" {
  Disk.power_loss_after = each(0..6)
  save("berg.png", "picture") catch _ {}
  Disk.restart(each(0..10))
  expect not io.exists("berg.png") or io.read_text("berg.png") == "picture"
}
