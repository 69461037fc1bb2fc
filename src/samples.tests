// Services for the other modules' tests.
import ./service { Service }
import ./service_file

// Each of the four stages fills the cache, and takes 10ns to run and 40ns to load. The path with a
// stage's number visits just that stage, and path 4 visits stages 0, 3 and 0.
pub fn four_stages(cores: Int, max_cohort: Int = 8) -> Service {
  service_file.parse("""
    machine cores={cores} cache=4 line=1 miss=10ns
    cohort max={max_cohort} wait=1000ns
    stage plain code=4 work=10ns
    stage urgent code=4 work=10ns wait=100ns
    stage other code=4 work=10ns
    stage exclusive code=4 work=10ns exclusive
    path only_plain plain
    path only_urgent urgent
    path only_other other
    path only_exclusive exclusive
    path there_and_back plain exclusive plain
    """) catch e {
    panic("{e}")
  }
}
