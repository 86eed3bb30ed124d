import ./assembly
import ./catalog

fn jobs_for(seed: Int) -> List<Entry> {
  Workload(assembly.assemble(".each file\nreturn 0"), catalog.generate(100, seed: 1), seed).jobs
}

test "the seed shuffles the entries, and each still gets one job" {
  files = catalog.generate(100, seed: 1).entries_of_kind(:file)
  expect jobs_for(1).sorted() == files
  expect jobs_for(1) != files and jobs_for(1) != jobs_for(2)
}
