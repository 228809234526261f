// Who may do what. A handler's first parameter is one of these types.
import server/http

// Manages accounts, and can read nothing else.
pub type Admin = http.Staff<Text>
