# Tasks on Several Boards

An HTTP service on Postgres, where one task can be on several teams' boards.
