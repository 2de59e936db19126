// Tells the housekeeper of volumes that may have work for it.
import tasks
import ./volume { VolumeId }

// Whatever gives the housekeeper something to thin wakes it by this.
pub const alarm = tasks.Notify.new()

// The housekeeper looks at the volume once this is dropped, however its connection ends.
pub unique type Reminder { id: VolumeId } cleanup remind(id)

pub fn Reminder.new(id: VolumeId) -> Reminder { Reminder { id } }

fn remind(id: VolumeId) {
  Reminders.add(id)
  alarm.wake_all()
}

pub shared port Reminders = Inbox { add, is_empty, take_all }

// The volumes that a task hasn't yet heard of.
pub type Inbox { ids: Set<VolumeId> = Set() }

pub fn Inbox.new() -> Inbox { Inbox {} }

pub fn Inbox.add(edit self, id: VolumeId) { @ids.add(id) }

pub fn Inbox.is_empty(self) -> Bool { @ids.is_empty() }

pub fn Inbox.take_all(edit self) -> List<VolumeId> { replace(edit @ids, Set()).keys() }
