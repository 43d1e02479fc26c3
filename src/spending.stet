// Money that a project has spent.
import time { Date }
import ./money { Amount }
import ./terms { Name }

pub data Spending { date: Date, project: Name, amount: Amount }
