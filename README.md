# Who Taught the Poem

An HTTP service on Postgres that follows a Somali poem from reciter to reciter, and works out where
each differing line most likely entered its transmission.
