// An update that administrators want hurried, because the flaw that it fixes is being exploited.
import ./report { Label, Update }

pub type Message = Text where 1 <= it.size <= 200

// `update` is an exact update id, and `message` is for employees.
pub data Emergency { update: Label, message: Message, declared_at: Moment }

// Returns the first of these emergencies that's for any of the updates.
pub fn first_for(emergencies: [Emergency], updates: [Update]) -> read Emergency? {
  emergencies.first_where(open => updates.any(update => update.id == open.update))
}
