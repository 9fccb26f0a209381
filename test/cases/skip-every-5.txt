10076 10205 9956 9871 10098 9885 10131 10172 9828 10267 10479 9823 9927 9780 10208 9861 10094 10107
10030 9972 9877 9852 10011 10113 5994 6125 6241 6268 5881 6086 5967 5856 5810 5876 5946 5756 6040
5832 5985 6000 5938 5873 10006 10098 9820 9806 10242 10012 10050 10165 10033 9956 10001 9810 10044
10070 10151 9891 9773 9773 10003 9925 9967 10272 9895 10101 10062 9762 10077 9788 10083 9863 9835
10142 10163 9728 9863 10103 9988 9647 9694 9762 10046 10214 9849 10053 10051 9891 10101 10132 9787
9952 9773 10131 9801 9955 9900 9781 10253 10009 9591 10235 9911 9958 9863 10193 10085 9878 9719
10229 9764 10129 10235 10167 10174 10260 10267 9734 10142 10071 9829 9703 10076 9984 9894 10141 9600
10019 10039 10254 9925 10107 9731 9863 10085 10047 10331 9793 9825 10049 9929 9898 9694 9730 9494
10133 10223 10141 10476 9735 9795 10333 10091 9939 9769 10083 10030 9896 9907 9901 10057 10151 10251
9915 10181 10126 10184 9464 10076 10037 10180 10143 9998 9767 9635 9803 10083 9918 9750 10103 9910
9959 10196 9786 10189 9778 10124 9875 10209 10065 10020 9917 9701 10072 9944 10293 10044 10125 10074
9926 10052 10047 9960 9774 9697 9825 9851 9865 9757 10239 10190 10143 10040 9797 9909 10181 9947
10183 9668 9680 9783 10215 9711 10305 9826 10235 10036 9836 10126 9758 9898 9800 10455 10079 9897
10277 10032 9821 10415 9839 9796 9776 10299 10191 10258 9615 10159 10080 10312 10011 9791 9889 10400
10193 10024 9942 10046 9988 10083 10017 10031 9912 10166 10308 9901 9810 10043 9755 10146 10027 9817
9854 9869 10203 9760 9998 10025 9883 10024 9776 9905 10341 10206 10127 10052 10234 10286 9974 9880
10036 9458 9719 10232 10253 10097 10033 9866 10446 9825 10131 10291 10062 9877 9967 9886 9989 9745
9629 10419 9734 10177 10403 9834 9594 10222 9861 9898 10199 9797 9938 10000 9620 10032 9993 9985
9894 10174 9968 9920 9816 9996 9878 9481 10027 10199 10079 10363 9535 10116 9905 10018 10045 9937
10019 10076 9989 10068 10118 9833 10109 10110 9822 10174 9768 10301 10146 10114 10210 9960 9963
10128 10069 10220 9876 9896 10262 9759 10504 9968 10235 10093 9990 10045 10087 10032 10087 10154
9675 9922 9846 10360 10137 9841 9877 10139 10213 10267 9990 10085 9711 9686 10003 9917 10040 9983
10024 10136 9739 9900 9905 10067 9854 9676 9888 9683 10520 9820 9751 9632 9810 9979 10298 10283
10121 10074 9879 9762 10272 9963 10166 9953 10112 9641 9699 10266 9790 9932 10064 10102 9844 10000
10235 9972 9857 9752 9957 10373 10437 10351 9790 10219 10132 10167 10171 9880 9877 10133 10024 10154
9868 9918 10128 9845 9901 9876 10193 9900 9427 10071 10149 9694 9693 10360 9818 9895 10095 10018
9832 10392 10036 9947 10167 9644 10028 9898 10229 9719 10141 9821 9767 10181 10002 9801 10459 10326
9899 10049 10235 10207 10065 10102 10015 10060 9810 9830 9840 9700 10141 10204 10138 10041 10288
9904 9523 9922 9954 10033 9774 10019 9856 10107 10255 10083 9815 10318 10044 9971 10072 10074 9953
9983 9654 10117 10052 10070 9979 9838 9823 9996 10081 9917 10081 10019 9875 9936 10126 9911 10192
10296 10028
