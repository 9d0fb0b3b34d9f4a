// How a command tells the user that it couldn't do its work.

// Why a command couldn't do its work, in words for the user.
pub data Trouble { message: Text }

// Standard error is the input file, so even a message would change it.
pub data NowhereToReport {}
