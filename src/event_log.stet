// Words a run's events, one to a line, for a person or a script to follow.
import ./service { Nanos, Service }
import ./simulation { Event }

pub fn line(service: Service, time: Nanos, event: Event) -> Text {
  stages = service.stages
  match event {
    :arrived(task, path) => "{time} arrive request={task} path={service.paths[path].name}"
    :cohort_started(core, cohort) => "{time} cohort core={core} stage={stages[cohort.stage].name} size={cohort.size} overdue={cohort.overdue_tasks}"
    :task_started(core, stage, task, missed) =>
      "{time} start core={core} stage={stages[stage].name} request={task} misses={missed}"
    :task_finished(core, stage, task) =>
      "{time} finish core={core} stage={stages[stage].name} request={task}"
  }
}
