// An update that administrators want hurried, because the flaw that it fixes is being exploited.
import ./report { Label }

pub type Message = Text where 1 <= it.size <= 200

// `update` is an exact update id, and `message` is for employees.
pub data Emergency { update: Label, message: Message, declared_at: Moment }
