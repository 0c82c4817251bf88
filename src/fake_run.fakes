// The machine that fake_run.tests runs main on. A file of tests gets it by `with fake_run`.
import fake_net { Network }
import sockets { FakeSignals }
import system { FakeEnv, FakeLog, FakeStdout }
import unix { FakeProcess }
import ./fake_proc { disk_with_server }

with Process, ProcessControl = FakeProcess { live_pids: [10, 11, 12, 13, 21, 22, 23, 31, 32] },
  Network = fake_net.new_fake_network(fake_net.no_faults),
  Net = fake_net.FakeNet {},
  Sockets = fake_net.FakeSockets {},
  Fs, Disk, FileInfo, FileControl = disk_with_server(),
  Signals = FakeSignals.new(),
  Env = FakeEnv.new(),
  Stdout, Console = FakeStdout.new(),
  Log = FakeLog.new()
