// The one way in which a study, or a command line that names a part of one, is refused.

// What's wrong, in words for the person who has to mend it.
pub data BadInput { message: Text }
