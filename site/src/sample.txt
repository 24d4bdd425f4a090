A kingdom in debt

By the late 1780s, France was nearly bankrupt. Wars had emptied the treasury, and a failed harvest had put the price of bread beyond many families. In search of new taxes, Louis XVI summoned the Estates-General to Versailles. It had not met since 1614.

The deputies sat in three orders: the clergy, the nobility and the Third Estate. Although the Third Estate spoke for nearly everyone in France, the other two orders could always outvote it. In June 1789 its deputies declared themselves the National Assembly. They swore the Tennis Court Oath, a promise not to separate until France had a constitution.

The people rise

As royal troops gathered around Paris, a crowd went looking for gunpowder. They stormed the Bastille on 14 July 1789. The old fortress held only seven prisoners, but its fall showed that the king could no longer command his capital.

In August the Assembly swept away feudal privileges and adopted the Declaration of the Rights of Man. This proclaimed that men are born free and equal in rights. Two years later, Olympe de Gouges answered with a declaration of the rights of woman.

From republic to empire

France became a republic in September 1792, and the king went to the guillotine four months later. War abroad and revolt at home handed power to the Committee of Public Safety. Its best-known member, Maximilien Robespierre, defended the Terror as swift justice.

Robespierre fell in July 1794, and a five-man Directory took over the next year. It lasted until 1799, when a young general named Napoleon Bonaparte seized power.
