// What the kernel's label on a region says about it.

pub table Kind | title: Str {
  file         | "mapped files"
  shared       | "shared memory"
  huge_pages   | "hugetlb pages"
  heap         | "main heap"
  main_stack   | "main stack"
  thread_stack | "thread stacks"
  named        | "named by the program"
  kernel       | "kernel objects"
}

// Shared anonymous memory is backed by a hidden file, so its label looks like a path.
const shared_prefixes: List<Text> = ["/dev/zero (deleted)", "/dev/shm/", "/memfd:", "[anon_shmem:"]

// Each of these is followed by a thread's id. The first is from kernels before 4.5, and the rest
// are names that glibc and Android's C library ask the kernel to keep.
const thread_stack_prefixes: List<Text> = [
  "[stack:",
  "[anon: glibc: pthread stack: ",
  "[anon: glibc: pthread user stack: ",
  "[anon:stack_and_tls:",
]

// Returns none if there's no label.
pub fn kind_of(label: Str) -> Kind? {
  claim (result is none) == label.is_empty()

  if label.is_empty() { return none }
  if label == "[heap]" { return :heap }
  if is_main_stack(label) { return :main_stack }
  if is_thread_stack(label) { return :thread_stack }
  if label.starts_with("[anon:") { return :named }
  if label == "/anon_hugepage (deleted)" { return :huge_pages }
  if is_system_v(label) { return :shared }
  if shared_prefixes.any(prefix => label.starts_with(prefix)) { return :shared }
  if label.starts_with("/") { :file } else { :kernel }
}

// This is quicker than asking `kind_of`.
pub fn is_main_stack(label: Str) -> Bool { label == "[stack]" }

fn is_thread_stack(label: Str) -> Bool {
  inside = label.strip_suffix("]") else return false
  thread_stack_prefixes.any(
    prefix => inside.strip_prefix(prefix) is some(id) and id.to_u64() is not none
  )
}

// The eight digits are the segment's key.
fn is_system_v(label: Str) -> Bool {
  key = label.strip_prefix("/SYSV")?.strip_suffix(" (deleted)") else return false
  key.size == 8 and key.parse_digits(16) is not none
}

test kind_of {
  ""                                     => none
  "/usr/lib/libc.so.6"                   => :file
  "/tmp/[heap]"                          => :file
  "/dev/zero (deleted)"                  => :shared
  "/SYSV00000000 (deleted)"              => :shared
  "/SYSVOL/bin/laser"                    => :file
  "/memfd:frames (deleted)"              => :shared
  "/dev/shm/frames"                      => :shared
  "[anon_shmem:frames]"                  => :shared
  "/anon_hugepage (deleted)"             => :huge_pages
  "[heap]"                               => :heap
  "[stack]"                              => :main_stack
  "[stack:812]"                          => :thread_stack
  "[anon: glibc: pthread stack: 812]"    => :thread_stack
  "[anon: glibc: pthread user stack: 8]" => :thread_stack
  "[anon:stack_and_tls:812]"             => :thread_stack
  "[anon:stack_and_tls:main]"            => :named
  "[anon:beam profiles]"                 => :named
  "[vdso]"                               => :kernel
  "anon_inode:[io_uring]"                => :kernel
}

test "a file is a file, even if its path begins like one of the kernel's names" {
  name = each("/SYSV", "/SYSV0000162e", "/dev/zero", "/dev/shm", "/memfd", "/anon_hugepage")
  rest = each("OL", ".so", "2/laser")
  expect kind_of("{name}{rest}{each("", " (deleted)")}") == :file
}

test "System V memory is shared, whatever its key" (key: u32) {
  expect kind_of("/SYSV{key.hex(8)} (deleted)") == :shared
}
