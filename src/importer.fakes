// A test that says `with importer` gets an empty disk of its own.
import system { FakeDisk }
import unix { FileControl, FileInfo }

with Fs, Disk, FileInfo, FileControl = FakeDisk.new()
