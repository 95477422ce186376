// Replies that several files of routes send.
import json { Json }
import sql { Row }

// The reply to a request that adds an account, a document or a link.
pub data Added is Json, Row { id: Int }
