// Which teams no letter can reach.
